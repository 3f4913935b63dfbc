import ./cards { Future }

const lucky = Future { job: :spy, home: :igloo, pet: :cat }
const unlucky = Future { job: :baker, home: :boot, pet: :owl }

fn verdict_on(hopes: [Future; 3]) -> Text {
  verdict(Outcome { fortune: lucky, hopes }, ["You", "Mina", "Otis"])
}

test "the verdict names whoever won" {
  expect verdict_on([lucky, unlucky, unlucky]) == "You win!"
  expect verdict_on([unlucky, unlucky, lucky]) == "Otis wins!"
  expect verdict_on([lucky, lucky, unlucky]) == "You and Mina share the win!"
  expect verdict_on([lucky; 3]) == "You all share the win!"
  expect verdict_on([unlucky; 3]) == "Nobody hoped for any of that!"
}
