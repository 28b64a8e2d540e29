// The assets that can be handed over, and what they count for after their discounts.
import ./money { Cents }

pub table Asset    | label: Str         | noun: Str {
  cash             | "Cash"             | "cash"
  government_bonds | "Government bonds" | "government bonds"
  corporate_bonds  | "Corporate bonds"  | "corporate bonds"
  shares           | "Listed shares"    | "listed shares"
}

// Discounts are in hundredths of a percent.
pub const percent = 100
pub const max_discount = 99 * percent
const whole = 100 * percent

pub type Discount = Int where 0 <= it <= max_discount

pub data Accepted { asset: Asset, discount: Discount }

// What a firm has handed over of one asset. `worth` is its market value, and `value` is what it
// counts for in a call: its worth less the discount, with any fraction of a cent dropped.
pub type Holding {
  pub readonly asset: Asset,
  pub readonly discount: Discount,
  pub readonly worth: Cents,
  pub readonly value: Cents,
}
  claim @value * whole <= @worth * (whole - @discount) < (@value + 1) * whole

pub fn Holding.new(asset: Asset, discount: Discount, worth: Cents) -> Holding {
  Holding { asset, discount, worth, value: worth * (whole - discount) / whole }
}

// Adds or removes just enough of the asset to change what it counts for by `change`.
fn Holding.changed_by(self, change: Int) -> Holding {
  if change == 0 { return self }
  value = @value + change
  Holding { ..self, value, worth: (value * whole).ceil_div(whole - @discount) }
}

pub fn value_of(holding: Holding) -> Cents { holding.value }
pub fn worth_of(holding: Holding) -> Cents { holding.worth }

// Makes a transfer. A delivery is shared equally among the assets, and a return is taken from them
// in proportion to what each counts for.
pub fn settle(holdings: [Holding], transfer: Int, is_cash_only: Bool) -> List<Holding> {
  // No cent is lost or made, however the transfer divides and whatever the discounts are.
  claim result.sum(value_of) == holdings.sum(value_of) + transfer

  if transfer < 0 { return give_back(holdings, -transfer) }
  deliver(holdings, transfer, is_cash_only)
}

fn Holding.can_grow(self, is_cash_only: Bool) -> Bool { @asset == :cash or not is_cash_only }

fn deliver(holdings: [Holding], amount: Cents, is_cash_only: Bool) -> List<Holding> {
  require holdings.count(holding => holding.can_grow(is_cash_only)) > 0
  claim result.sum(value_of) == holdings.sum(value_of) + amount

  var settled = List<Holding>(), amount_left = amount
  var shares_left = holdings.count(holding => holding.can_grow(is_cash_only))
  for at, holding in holdings {
    invariant shares_left > 0 or amount_left == 0
    invariant settled.sum(value_of) + amount_left == holdings[..at].sum(value_of) + amount

    var share = 0
    if holding.can_grow(is_cash_only) {
      share = amount_left / shares_left
      shares_left -= 1
    }

    amount_left -= share
    settled.push(holding.changed_by(share))
  }

  settled
}

fn give_back(holdings: [Holding], amount: Cents) -> List<Holding> {
  require amount <= holdings.sum(value_of)
  claim result.sum(value_of) == holdings.sum(value_of) - amount

  var settled = List<Holding>(), amount_left = amount, value_left = holdings.sum(value_of)
  for at, holding in holdings {
    invariant 0 <= amount_left <= value_left and value_left == holdings[at..].sum(value_of)
    invariant settled.sum(value_of) - amount_left == holdings[..at].sum(value_of) - amount

    share = portion(amount_left, holding.value, value_left)
    amount_left -= share
    value_left -= holding.value
    settled.push(holding.changed_by(-share))
  }

  settled
}

// Takes `part / total` of an amount. Two sums of cents can multiply to more than an Int holds.
fn portion(amount: Cents, part: Cents, total: Cents) -> Cents {
  require amount <= total and part <= total
  claim result <= min(amount, part) and amount - result <= total - part

  if total == 0 { 0 } else { Int(i128(amount) * part / total) }
}
