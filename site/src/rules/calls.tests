fn rounded_to(step: RoundingStep, direction: Direction) -> Limits {
  Limits { rounding: Rounding { step, direction } }
}

test "only what is owed above the threshold is called" {
  limits = Limits { threshold: 1000 }
  expect work_out(limits, 1000, 0).transfer == 0
  expect work_out(limits, 1001, 0).transfer == 1
  expect work_out(limits, 1500, 200).transfer == 300
  expect work_out(limits, 900, 200).transfer == -200
}

test "a gap of exactly the minimum moves, and a cent less doesn't" {
  limits = Limits { minimum: 250 }
  expect work_out(limits, 250, 0).transfer == 250
  expect work_out(limits, 249, 0).transfer == 0
  expect work_out(limits, 0, 250).transfer == -250
  expect work_out(limits, 0, 249).transfer == 0
}

test "each way of rounding treats deliveries and returns as it says" {
  expect work_out(rounded_to(100, :protective), 301, 0).transfer == 400
  expect work_out(rounded_to(100, :protective), 300, 0).transfer == 300
  expect work_out(rounded_to(100, :protective), 1, 400).transfer == -300
  expect work_out(rounded_to(100, :nearest), 349, 0).transfer == 300
  expect work_out(rounded_to(100, :nearest), 350, 0).transfer == 400
  expect work_out(rounded_to(100, :nearest), 50, 400).transfer == -400
  expect work_out(rounded_to(100, :down), 399, 0).transfer == 300
}

test "a return isn't rounded up to more than is counted" {
  expect work_out(rounded_to(100, :nearest), 0, 390).transfer == -300
}

test "the minimum has to be met both before and after rounding" {
  limits = Limits { ..rounded_to(100, :protective), minimum: 250 }
  expect work_out(limits, 240, 0) == Call { needed: 240, gap: 240, rounded: 300, transfer: 0 }
  expect work_out(limits, 0, 260) == Call { needed: 0, gap: -260, rounded: 200, transfer: 0 }
}

test "a delivery of exactly the cap isn't cut, a cent more is, and a return never is" {
  limits = Limits { cap: 500 }
  expect work_out(limits, 500, 0) == Call { needed: 500, gap: 500, rounded: 500, transfer: 500 }
  expect work_out(limits, 501, 0)
    == Call { needed: 501, gap: 501, rounded: 501, cut: 1, transfer: 500 }
  expect work_out(limits, 0, 900) == Call { needed: 0, gap: -900, rounded: 900, transfer: -900 }
}

fn transfer_and_cut(limits: Limits, owed: Cents) -> (Int, Int) {
  call = work_out(limits, owed, 0)
  (call.transfer, call.cut)
}

test "a delivery is cut to the largest multiple within the cap, however it's rounded" (
  direction: Direction,
) {
  expect transfer_and_cut(Limits { ..rounded_to(100, direction), cap: 590 }, 900) == (500, 400)
  expect transfer_and_cut(Limits { ..rounded_to(100, direction), cap: 99 }, 900) == (0, 900)
}

test "the cap goes by a delivery once it's rounded" {
  expect transfer_and_cut(Limits { ..rounded_to(100, :protective), cap: 550 }, 510) == (500, 100)
  expect transfer_and_cut(Limits { ..rounded_to(100, :down), cap: 550 }, 590) == (500, 0)
}

test "a delivery that's cut still has to reach the minimum" {
  expect transfer_and_cut(Limits { minimum: 250, cap: 250 }, 900) == (250, 650)
  expect transfer_and_cut(Limits { minimum: 250, cap: 249 }, 900) == (0, 900)
  expect transfer_and_cut(Limits { ..rounded_to(100, :down), minimum: 250, cap: 299 }, 900)
    == (0, 900)

  // The minimum has already stopped this one, so there's nothing to cut.
  expect transfer_and_cut(Limits { minimum: 250, cap: 100 }, 249) == (0, 0)
}
