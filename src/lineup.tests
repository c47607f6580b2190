pub fn expect_books_only_in_lanes(lineup: Lineup) {
  expect lineup.running == assign_lanes(lineup.passes, lineup.lanes)
  for at, pass in lineup.passes { expect lineup.running.has(at) or pass.position() == 0 }
}
