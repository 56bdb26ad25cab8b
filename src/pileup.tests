fn pileup_of(handlers: [(Priority, Int)]) -> List<Int> {
  numbered = List.filled_by(handlers.size, i => Handler {
    function: i,
    priority: handlers[i].0,
    bytes: handlers[i].1,
  })

  worst_pileup(numbered).map(handler => Int(handler.function))
}

test "one handler of each priority piles up, lowest first" {
  expect pileup_of([]).is_empty()
  expect pileup_of([(255, 8), (1, 4), (7, 20), (7, 30), (7, 10)]) == [1, 3, 0]
}

test "of two that are equally heavy, only the first is counted" {
  expect pileup_of([(3, 8), (3, 8)]) == [0]
}
