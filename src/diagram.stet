// Draws the flow of parts down the side of the board, a row for each operation:
//
//     ●     sleeves
//     │ ●   bodies
//     ●─╯   join
import ./line { Operation, Step }

pub fn rows(operations: [Operation]) -> List<Text> {
  // Each lane holds the latest operation on one part, until a later operation takes it.
  var lanes = List<Step?>(), drawn = List<Text>()
  for step, operation in operations {
    var joined = operation.inputs.filter_map(input => lanes.find(some(input))).sorted()
    if joined.is_empty() {
      if not lanes.has(none) { lanes.push(none) }
      joined.push(lanes.find(none) else panic("a lane is free"))
    }

    drawn.push(row(lanes, joined))
    for lane in joined { lanes[lane] = none }
    lanes[joined[0]] = step
  }

  drawn
}

// The operation goes in the first of the `joined` lanes, and the others bend into it.
fn row(lanes: [Step?], joined: [Int]) -> Text {
  (first, last) = (joined[0], joined[joined.size - 1])
  var text = ""
  for lane, part in lanes {
    is_crossed = first <= lane < last
    text.add(match lane {
      _ if lane == first => "●"
      _ if lane == last => "╯"
      _ if joined.has(lane) => "┴"
      _ if part is not none => "│"
      else => if is_crossed { "─" } else { " " }
    })

    text.add(if is_crossed { "─" } else { " " })
  }

  text.trim_end()
}

test "parts run side by side until they're joined" {
  flow: List<List<Step>> = [[], [], [], [], [0, 2, 3], [], [1, 4, 5]]
  operations = flow.map(inputs => Operation { name: "any", seconds: 1, inputs })
  expect rows(operations) == ["●", "│ ●", "│ │ ●", "│ │ │ ●", "●─│─┴─╯", "│ │ ●", "●─┴─╯"]
}
