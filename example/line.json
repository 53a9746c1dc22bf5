{
  "name": "Shirt line A",
  "hours": [
    { "from": "08:00", "to": "12:00" },
    { "from": "12:30", "to": "16:30" }
  ],
  "bundle_size": 10,
  "changeover_minutes": 5,
  "operations": [
    { "name": "Hem sleeves", "seconds": 46 },
    { "name": "Attach cuffs", "seconds": 50, "after": ["Hem sleeves"] },
    { "name": "Sew plackets", "seconds": 47 },
    { "name": "Join shoulders", "seconds": 42, "after": ["Sew plackets"] },
    { "name": "Attach collar", "seconds": 48, "after": ["Join shoulders"] },
    { "name": "Set sleeves", "seconds": 84, "after": ["Attach cuffs", "Attach collar"] },
    { "name": "Close sides", "seconds": 45, "after": ["Set sleeves"] },
    { "name": "Sew buttons", "seconds": 44, "after": ["Close sides"] },
    { "name": "Inspect", "seconds": 36, "after": ["Sew buttons"] }
  ],
  "operators": [
    { "badge": 1, "name": "Amina", "station": "Hem sleeves", "trained": { "Hem sleeves": 100, "Attach cuffs": 80 } },
    { "badge": 2, "name": "Bo", "station": "Attach cuffs", "trained": { "Attach cuffs": 100, "Hem sleeves": 90 } },
    { "badge": 3, "name": "Carmen", "station": "Attach cuffs", "trained": { "Attach cuffs": 95, "Attach collar": 85 } },
    { "badge": 4, "name": "Dev", "station": "Sew plackets", "trained": { "Sew plackets": 100, "Sew buttons": 85 } },
    { "badge": 5, "name": "Esra", "station": "Join shoulders", "trained": { "Join shoulders": 100, "Attach collar": 90 } },
    { "badge": 6, "name": "Farid", "station": "Attach collar", "trained": { "Attach collar": 100, "Join shoulders": 90 } },
    { "badge": 7, "name": "Grace", "station": "Set sleeves", "trained": { "Set sleeves": 105, "Attach collar": 70 } },
    { "badge": 8, "name": "Hoa", "station": "Set sleeves", "trained": { "Set sleeves": 95, "Close sides": 90 } },
    { "badge": 9, "name": "Ines", "station": "Close sides", "trained": { "Close sides": 100, "Set sleeves": 80 } },
    { "badge": 10, "name": "Jamal", "station": "Sew buttons", "trained": { "Sew buttons": 100, "Inspect": 90 } },
    { "badge": 11, "name": "Kiran", "station": "Inspect", "trained": { "Inspect": 100, "Sew buttons": 75 } }
  ]
}
