fn rounded_to(step: Step, direction: Direction) -> Limits {
  Limits { rounding: Rounding { step, direction } }
}

test "only what is owed above the threshold is called" {
  limits = Limits { threshold: 1000 }
  expect work_out(limits, 1000, 0).transfer == 0
  expect work_out(limits, 1001, 0).transfer == 1
  expect work_out(limits, 1500, 200).transfer == 300
  expect work_out(limits, 900, 200).transfer == -200
}

test "a gap of exactly the minimum moves, and a cent less doesn't" {
  limits = Limits { minimum: 250 }
  expect work_out(limits, 250, 0).transfer == 250
  expect work_out(limits, 249, 0).transfer == 0
  expect work_out(limits, 0, 250).transfer == -250
  expect work_out(limits, 0, 249).transfer == 0
}

test "each way of rounding treats deliveries and returns as it says" {
  expect work_out(rounded_to(100, :protective), 301, 0).transfer == 400
  expect work_out(rounded_to(100, :protective), 300, 0).transfer == 300
  expect work_out(rounded_to(100, :protective), 1, 400).transfer == -300
  expect work_out(rounded_to(100, :nearest), 349, 0).transfer == 300
  expect work_out(rounded_to(100, :nearest), 350, 0).transfer == 400
  expect work_out(rounded_to(100, :nearest), 50, 400).transfer == -400
  expect work_out(rounded_to(100, :down), 399, 0).transfer == 300
}

test "a return isn't rounded up to more than is held" {
  expect work_out(rounded_to(100, :nearest), 0, 390).transfer == -300
}

test "the minimum has to be met both before and after rounding" {
  limits = Limits { ..rounded_to(100, :protective), minimum: 250 }
  expect work_out(limits, 240, 0) == Call { needed: 240, gap: 240, rounded: 300, transfer: 0 }
  expect work_out(limits, 0, 260) == Call { needed: 0, gap: -260, rounded: 200, transfer: 0 }
}
