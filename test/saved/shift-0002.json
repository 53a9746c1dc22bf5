{"number":2,"saved_by":"an earlier run","layout":{"name":"Shirt line A","hours":[{"from":"08:00:00","to":"12:00:00"},{"from":"12:30:00","to":"16:30:00"}],"bundle_size":10,"changeover_minutes":5,"operations":[{"name":"Hem sleeves","seconds":46,"after":[]},{"name":"Attach cuffs","seconds":50,"after":["Hem sleeves"]},{"name":"Sew plackets","seconds":47,"after":[]},{"name":"Join shoulders","seconds":42,"after":["Sew plackets"]},{"name":"Attach collar","seconds":48,"after":["Join shoulders"]},{"name":"Set sleeves","seconds":84,"after":["Attach cuffs","Attach collar"]},{"name":"Close sides","seconds":45,"after":["Set sleeves"]},{"name":"Sew buttons","seconds":44,"after":["Close sides"]},{"name":"Inspect","seconds":36,"after":["Sew buttons"]}],"operators":[{"badge":1,"name":"Amina","station":"Hem sleeves","trained":{"Hem sleeves":100,"Attach cuffs":80}},{"badge":2,"name":"Bo","station":"Attach cuffs","trained":{"Attach cuffs":100,"Hem sleeves":90}},{"badge":3,"name":"Carmen","station":"Attach cuffs","trained":{"Attach cuffs":95,"Attach collar":85}},{"badge":4,"name":"Dev","station":"Sew plackets","trained":{"Sew plackets":100,"Sew buttons":85}},{"badge":5,"name":"Esra","station":"Join shoulders","trained":{"Join shoulders":100,"Attach collar":90}},{"badge":6,"name":"Farid","station":"Attach collar","trained":{"Attach collar":100,"Join shoulders":90}},{"badge":7,"name":"Grace","station":"Set sleeves","trained":{"Set sleeves":105,"Attach collar":70}},{"badge":8,"name":"Hoa","station":"Set sleeves","trained":{"Set sleeves":95,"Close sides":90}},{"badge":9,"name":"Ines","station":"Close sides","trained":{"Close sides":100,"Set sleeves":80}},{"badge":10,"name":"Jamal","station":"Sew buttons","trained":{"Sew buttons":100,"Inspect":90}},{"badge":11,"name":"Kiran","station":"Inspect","trained":{"Inspect":100,"Sew buttons":75}}]},"hours":{"spans":[{"from":"2027-01-07T08:00:00.000Z","to":"2027-01-07T12:00:00.000Z"},{"from":"2027-01-07T12:30:00.000Z","to":"2027-01-07T16:30:00.000Z"}]},"carried":[[1,{"shirts":["counted_earlier",{"in_repair":4},"counted_earlier"],"cut_at":0,"done_at":[[0,0],[1,0],[2,0],[3,0],[4,0],[5,0],[6,0],[7,0],[8,0]],"is_held":false,"returned_to":[],"sent_back_at":[]}],[2,{"shirts":["sound","sound","sound"],"cut_at":0,"done_at":[],"is_held":false,"returned_to":[],"sent_back_at":[]}],[3,{"shirts":["sound","sound","sound"],"cut_at":0,"done_at":[],"is_held":true,"returned_to":[],"sent_back_at":[]}]],"expected":[[4,7]],"entries":[{"at":"2027-01-07T08:05:00.000Z","event":{"type":"cut","first":4,"last":5,"size":7,"other_sizes":[[5,10]]}},{"at":"2027-01-07T08:10:00.000Z","event":{"type":"scan","badge":1,"bundle":2,"operation":1}},{"at":"2027-01-07T08:15:00.000Z","event":{"type":"pass","bundle":1,"shirt":2}},{"at":"2027-01-07T08:20:00.000Z","event":{"type":"send_back","bundle":1,"shirt":2,"operation":2}},{"at":"2027-01-07T08:25:00.000Z","event":{"type":"expected","bundles":{"first":6,"last":7,"size":10,"other_sizes":[]},"due":"2027-01-07T10:00:00.000Z"}},{"at":"2027-01-07T08:30:00.000Z","event":{"type":"take_off","first":7,"last":7}},{"at":"2027-01-07T08:35:00.000Z","event":{"type":"release","first":3,"last":3}},{"at":"2027-01-07T08:40:00.000Z","event":{"type":"undone"},"interrupted":[1]},{"at":"2027-01-07T08:45:00.000Z","event":{"type":"hold","first":2,"last":3},"interrupted":[0,2]},{"at":"2027-01-07T08:50:00.000Z","event":{"type":"undone"},"interrupted":[]},{"at":"2027-01-07T08:55:00.000Z","event":{"type":"scan","badge":1,"bundle":4,"operation":1}},{"at":"2027-01-07T09:00:00.000Z","event":{"type":"scan","badge":1,"bundle":5,"operation":1}},{"at":"2027-01-07T09:05:00.000Z","event":{"type":"send_bundle_back","bundle":5,"operation":1}},{"at":"2027-01-07T09:05:00.000Z","event":{"type":"move","badge":2,"operation":1}}]}
