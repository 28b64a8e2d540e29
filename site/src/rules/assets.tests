fn cash_and_shares(cash: Cents, shares: Cents) -> List<Holding> {
  [Holding(:cash, 0, cash), Holding(:shares, 20 * percent, shares)]
}

fn settle(holdings: [Holding], transfer: Int, is_cash_only: Bool) -> List<Holding> {
  parts = share_out(holdings, transfer, is_cash_only)
  List.filled_by(parts.size, at => holdings[at].settled(parts[at]))
}

test "a discount drops the fraction of a cent" {
  expect Holding(:shares, 20 * percent, 101).value == 80
}

test "a delivery is shared equally, so it takes more of a discounted asset" {
  expect settle(cash_and_shares(0, 0), 801, false) == cash_and_shares(400, 502)
}

test "a delivery that has to be in cash leaves the other assets alone" {
  expect settle(cash_and_shares(0, 101), 800, true) == cash_and_shares(800, 101)
}

test "a return comes from each asset in proportion" {
  expect settle(cash_and_shares(200, 1000), -500, true) == cash_and_shares(100, 500)
  expect settle(cash_and_shares(200, 1000), -1000, false) == cash_and_shares(0, 0)
}

test "a return of more than a holding counts for takes all of it, even a cent that doesn't count" {
  nothing = Holding(:shares, 20 * percent, 0)
  expect Holding(:shares, 20 * percent, 101).settled(-81) == nothing
  expect Holding(:shares, 20 * percent, 1).settled(-1) == nothing
}
