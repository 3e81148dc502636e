test "gravel fills a hollow to level, and pushes its water out" {
  var cover = Cover { gravel_mm: 500, pond: 0.2, pond_ice: 0.1 }, funds: Size = 2_440
  lay_gravel(edit cover, edit funds, 360, 900)
  expect cover == Cover { gravel_mm: 860 } and funds == 280
  expect lay_gravel(edit cover, edit funds, 0, 900) fails Refusal.already_level
}

test "gravel runs out when the money does" {
  var cover = Cover { gravel_mm: 500 }, funds: Size = 301
  lay_gravel(edit cover, edit funds, 360, 900)
  expect cover.gravel_mm == 550 and funds == 1
  expect lay_gravel(edit cover, edit funds, 310, 900) fails Refusal.no_money
}

test "a column takes two boards, and stays as high as it was" {
  var cover = Cover { gravel_mm: 500 }, funds: Size = 1_349
  lay_board(edit cover, edit funds)
  lay_board(edit cover, edit funds)
  expect cover == Cover { gravel_mm: 300, boards: 2 } and funds == 449
  expect lay_board(edit cover, edit funds) fails Refusal.fully_insulated

  cover.boards = 0
  expect lay_board(edit cover, edit funds) fails Refusal.no_money
}

test "a pipe needs room and money" {
  var pipes = List<Pipe>(), funds: Size = 18_000
  sink_pipe(edit pipes, edit funds, 50, 8)
  expect sink_pipe(edit pipes, edit funds, 47, 8) fails Refusal.too_near_a_pipe
  sink_pipe(edit pipes, edit funds, 54, 8)
  expect sink_pipe(edit pipes, edit funds, 90, 8) fails Refusal.no_money
  expect pipes.size == 2 and funds == 0
}
