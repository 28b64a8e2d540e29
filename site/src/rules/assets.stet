// The assets that can be handed over, and what they count for after their discounts.
import ./money { Cents }

pub table Asset    | label: Str         | noun: Str {
  cash             | "Cash"             | "cash"
  government_bonds | "Government bonds" | "government bonds"
  corporate_bonds  | "Corporate bonds"  | "corporate bonds"
  shares           | "Listed shares"    | "listed shares"
}

// Discounts are in hundredths of a percent.
pub const percent = 100
pub const max_discount = 99 * percent
const whole = 100 * percent

pub type Discount = Int where 0 <= it <= max_discount

pub data Accepted { asset: Asset, discount: Discount }

// What a firm has handed over of one asset. `worth` is its market value, and `value` is what it
// counts for in a call: its worth less the discount, with any fraction of a cent dropped.
pub type Holding {
  pub readonly asset: Asset,
  pub readonly discount: Discount,
  pub readonly worth: Cents,
  pub readonly value: Cents,
}
  // This is said without `whole`, so that a slip in that can't hide.
  claim @value * 10_000 <= @worth * (10_000 - @discount) < (@value + 1) * 10_000

pub fn Holding.new(asset: Asset, discount: Discount, worth: Cents) -> Holding {
  Holding { asset, discount, worth, value: worth * (whole - discount) / whole }
}

// Adds or removes just enough of the asset to change what it counts for by `part`. If a return is
// for more than that, all of it goes back.
pub fn Holding.settled(self, part: Int) -> Holding {
  claim is_settled(part, self, result)

  // A delivery never takes collateral away, and a return never takes more than its part.
  claim if part >= 0 {
    result.worth >= @worth
  } else {
    result.worth <= @worth and result.value >= @value + part
  }

  if part == 0 { return self }
  value = max(0, @value + part)
  Holding { ..self, value, worth: (value * whole).ceil_div(whole - @discount) }
}

pub fn value_of(holding: Holding) -> Cents { holding.value }

// Returns each asset's part of a transfer, which is negative for a return. A delivery is shared
// equally among the assets, and a return is taken from them in proportion to what each counts for.
pub fn share_out(holdings: [Holding], transfer: Int, is_cash_only: Bool) -> List<Int> {
  // No cent is lost or made, however the transfer divides.
  claim result.sum() == transfer
  claim is_shared_out(transfer, holdings, result, is_cash_only)

  if transfer < 0 { return give_back(holdings, -transfer) }
  deliver(holdings, transfer, is_cash_only)
}

fn Holding.can_grow(self, is_cash_only: Bool) -> Bool { @asset == :cash or not is_cash_only }

fn deliver(holdings: [Holding], amount: Cents, is_cash_only: Bool) -> List<Int> {
  require holdings.count(holding => holding.can_grow(is_cash_only)) > 0
  claim result.sum() == amount
  claim is_delivered(amount, holdings, result, is_cash_only)

  var parts = List<Int>(), amount_left = amount
  var shares_left = holdings.count(holding => holding.can_grow(is_cash_only))
  spec takers = shares_left
  spec least = amount / takers
  spec most = (amount + takers - 1) / takers
  prove least <= most <= least + 1
  for at, holding in holdings {
    invariant shares_left > 0 or amount_left == 0
    invariant parts.sum() + amount_left == amount
    invariant least * shares_left <= amount_left <= most * shares_left
    invariant amount_left == least * shares_left + min(amount % takers, shares_left)
    invariant is_cash_only or (takers == holdings.size and shares_left == takers - at)
    invariant is_cash_only
      or every done in 0..at { parts[done] == least + odd_cent(amount, takers, done) }

    invariant every done in 0..at {
      if holdings[done].can_grow(is_cash_only) {
        parts[done] == least or parts[done] == most
      } else {
        parts[done] == 0
      }
    }

    var share = 0
    if holding.can_grow(is_cash_only) {
      share = amount_left / shares_left
      shares_left -= 1
    }

    amount_left -= share
    parts.push(share)
  }

  parts
}

fn give_back(holdings: [Holding], amount: Cents) -> List<Int> {
  require amount <= holdings.sum(value_of)
  claim result.sum() == -amount
  claim is_returned(amount, holdings, result)

  var parts = List<Int>(), amount_left = amount, value_left = holdings.sum(value_of)
  spec total = value_left
  for at, holding in holdings {
    invariant 0 <= amount_left <= value_left and value_left == holdings[at..].sum(value_of)
    invariant parts.sum() - amount_left == -amount

    // What's left to return is over its exact proportion by at most a cent for each asset so far.
    invariant 0 <= amount_left * total - amount * value_left <= at * total
    invariant every done in 0..at {
      -parts[done] <= holdings[done].value
        and is_proportion(-parts[done], amount, holdings[done].value, total, done)
    }

    invariant every done in 0..at { gives_its_part_of_the_rest(amount, holdings, parts, done) }

    share = portion(amount_left, holding.value, value_left)
    proof fractions_stay_small(amount, total, amount_left, value_left, holding.value, share, at)
    amount_left -= share
    value_left -= holding.value
    parts.push(-share)
  }

  parts
}

// Takes `part / total` of an amount. Two sums of cents can multiply to more than an Int holds.
fn portion(amount: Cents, part: Cents, total: Cents) -> Cents {
  require amount <= total and part <= total
  claim result <= min(amount, part) and amount - result <= total - part
  claim total == 0 or result * total <= amount * part < (result + 1) * total

  if total == 0 { 0 } else { Int(i128(amount) * part / total) }
}

// What it means for a transfer to be shared among the assets as the sheet says.
pub spec fn is_shared_out(
  transfer: Int,
  holdings: [Holding],
  parts: [Int],
  is_cash_only: Bool,
) -> Bool {
  if transfer < 0 {
    is_returned(-transfer, holdings, parts)
  } else {
    is_delivered(transfer, holdings, parts, is_cash_only)
  }
}

// Each asset that may be delivered takes an equal share, rounded either way, and no other has any.
spec fn is_delivered(amount: Int, holdings: [Holding], parts: [Int], is_cash_only: Bool) -> Bool {
  takers = holdings.count(holding => holding.can_grow(is_cash_only))
  parts.size == holdings.size and every at in 0..holdings.size {
    is_barred = is_cash_only and holdings[at].asset != :cash
    (if is_barred { parts[at] == 0 } else { is_equal_share(parts[at], amount, takers) })
      and (is_cash_only or parts[at] == amount / takers + odd_cent(amount, takers, at))
  }
}

// The odd cents go one each to the last assets.
spec fn odd_cent(amount: Int, takers: Int, at: Int) -> Int {
  if takers - at <= amount % takers { 1 } else { 0 }
}

spec fn is_equal_share(share: Int, amount: Int, takers: Int) -> Bool {
  share >= 0 and (share * takers - amount).abs() < takers
}

// Each asset gives up its proportion, and never more than it counts for. Fractions of a cent are
// passed along, so it may give up a cent less, or a cent more for each asset ahead of it.
spec fn is_returned(amount: Int, holdings: [Holding], parts: [Int]) -> Bool {
  parts.size == holdings.size and every at in 0..holdings.size {
    -parts[at] <= holdings[at].value
      and is_proportion(-parts[at], amount, holdings[at].value, holdings.sum(value_of), at)
      and gives_its_part_of_the_rest(amount, holdings, parts, at)
  }
}

// To the cent, an asset gives its proportion, among itself and those after it, of what's still to
// be returned.
spec fn gives_its_part_of_the_rest(
  amount: Int,
  holdings: [Holding],
  parts: [Int],
  at: Int,
) -> Bool {
  rest = amount + parts[..at].sum()
  among = holdings[at..].sum(value_of)
  0 - parts[at] == if among == 0 { 0 } else { rest * holdings[at].value / among }
}

spec fn is_proportion(share: Int, amount: Int, part: Int, total: Int, cents_over: Int) -> Bool {
  share >= 0 and -total <= share * total - amount * part <= cents_over * total
}

// It's the same asset at the same discount. With no part it's untouched. Otherwise it counts for
// that much more or less, down to nothing, and is worth no more than it has to be for that.
pub spec fn is_settled(part: Int, before: Holding, after: Holding) -> Bool {
  after.asset == before.asset
    and after.discount == before.discount
    and after.value == max(0, before.value + part)
    and if part == 0 {
      after.worth == before.worth
    } else {
      (after.worth - 1) * (whole - after.discount) < after.value * whole
    }
}

// Each share that's rounded down leaves less than a cent more for the assets that follow.
proof fn fractions_stay_small(
  amount: Int,
  total: Int,
  amount_left: Int,
  value_left: Int,
  part: Int,
  share: Int,
  done: Int,
) {
  require 0 <= share <= part <= value_left <= total and done >= 0
  require value_left == 0 or share * value_left <= amount_left * part < (share + 1) * value_left
  require 0 <= amount_left * total - amount * value_left <= done * total

  spec carried = amount_left * total - amount * value_left
  spec passed_on = (amount_left - share) * total - amount * (value_left - part)
  claim 0 <= passed_on <= (done + 1) * total
  claim is_proportion(share, amount, part, total, done)

  if value_left > 0 {
    // What's passed on is some of what was carried, and the fraction that this share dropped.
    spec dropped = amount_left * part - share * value_left
    prove passed_on * value_left == carried * (value_left - part) + dropped * total
    prove 0 <= carried * (value_left - part) <= carried * value_left
  }
}
