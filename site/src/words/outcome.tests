import ../rules/calls { work_out }

test "when nothing moves, the reason is the one that stopped it" {
  rounded = Limits { rounding: Rounding { step: 100, direction: :down } }
  both = Limits { ..rounded, minimum: 250 }
  expect why_nothing_moves(work_out(both, 70, 70), both) == "there is no difference to settle"
  expect why_nothing_moves(work_out(both, 249, 0), both) == "the difference is under the minimum"
  expect why_nothing_moves(work_out(both, 250, 0), both).starts_with("rounding takes")
  expect why_nothing_moves(work_out(rounded, 99, 0), rounded) == "the difference rounds to nothing"
}
