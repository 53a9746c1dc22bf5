import ./samples { bodies, eve, example_layout, inspect, join, sleeves, small_layout, small_line }

// Returns why the small line is refused once `text` has been replaced.
fn refusal(text: Str, replacement: Str) -> Text {
  _ = Line.from_json(small_layout.replace(text, replacement)) catch e { return e.reason }
  "accepted"
}

test "the names of operations in line.json become steps" {
  small = small_line()
  expect small.operations.map(operation => operation.inputs) == [[], [], [sleeves, bodies], [join]]
  expect small.next_step(bodies) == join and small.next_step(inspect) is none
  expect small.operators[eve].station == sleeves and small.operators[eve].ratings.get(bodies) == 50
}

test "the steps from one on leave out those of the other parts" {
  shirt_line = Line.from_json(example_layout)
  expect shirt_line.steps_from(0) == [0, 1, 5, 6, 7, 8]
  expect shirt_line.steps_from(3) == [3, 4, 5, 6, 7, 8]
  expect shirt_line.steps_from(8) == [8]
}

test "the example is a valid line" { expect Line.from_json(example_layout).operations.size == 9 }

test "an operator may begin the shift off the line" {
  spare = Line.from_json(small_layout.replace(`"Eve", "station": "Sleeves",`, `"Eve",`))
  expect spare.operators[eve].station is none
}

test "every part has to end up in the shirt, once" {
  expect refusal(`["Sleeves", "Bodies"]`, `["Sleeves"]`) == "nothing comes after Bodies"
  expect refusal(`["Join"]`, `["Join", "Bodies"]`) == "the parts from Bodies are used twice"
  expect refusal(`["Join"]`, `["Inspect"]`) == "Inspect comes after Inspect, which isn't above it"
  expect refusal(`"name": "Bodies"`, `"name": "Sleeves"`) == "two operations are named Sleeves"
  expect read_operations([]) fails BadLayout { reason: "there are no operations" }
}

test "operators have their own badges, and are trained for their stations" {
  expect refusal(`"badge": 2`, `"badge": 1`) == "two operators have badge 1"
  expect refusal(`"Bodies": 50`, `"Hats": 50`)
    == "Eve is trained for Hats, which isn't an operation"
  expect refusal(`"station": "Join"`, `"station": "Inspect"`)
    == "Cy isn't trained for their station, Inspect"
}

test "a number out of range or an unknown field is named" {
  expect refusal(`"seconds": 60`, `"seconds": 0`).contains("operations[0].seconds")
  expect refusal(`"after"`, `"afterr"`).contains("afterr")
}

test "hours that overlap are refused" {
  expect refusal("12:30", "11:30") == "the hours have to follow one another, within one day"
}
