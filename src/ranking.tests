fn ranked(times: [Int?]) -> List<(Text, Int?)> {
  competitors = List.filled_by(times.size, i => Competitor { entry: "{i}", seconds: times[i] })
  rank(competitors).map(placing => (placing.competitor.entry, placing.place))
}

test "equal times share a place, and runs that don't count come last" {
  expected: List<(Text, Int?)> = [("4", 1), ("2", 2), ("3", 2), ("1", 4), ("0", none), ("5", none)]
  expect ranked([none, 700, 650, 650, 0, none]) == expected
  expect ranked([]).is_empty()
}
