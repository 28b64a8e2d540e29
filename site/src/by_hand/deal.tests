// What the sheet asks of one firm, and how someone with a calculator would carry that out. Wherever
// a cent turns on a rule, the sheet has to have given that rule.
//
// This is a model to check the rules against, so it must share none of their code.
import time

pub type Valued = unsaid | each_day | on_weekday(Int) | at_month_end
pub type Way = unsaid | up | down | nearest

// `counts_for` is in hundredths of a percent.
pub data Pile { asset: Int, counts_for: Int, worth: Int = 0, time: Int? = none }

// A part that has been called, for the pile at `at`.
pub data Promise { at: Int, amount: Int, called: Int, due: Int }

pub data Books { piles: List<Pile>, promises: List<Promise> = [] }

// What the sheet asks of one firm.
pub data Deal {
  gives: Bool = false,
  threshold: Int? = none,
  valued: Valued = :unsaid,
  minimum: Int = 0,
  retests_minimum: Bool = false,
  step: Int = 1,
  ways: (Way, Way) = (:unsaid, :unsaid),  // For deliveries, and for returns.
  cap: Int? = none,
  cut_step: Int? = none,  // A delivery that's cut becomes a multiple of this.
  piles: List<Pile> = [],
  is_cash_only: Bool = false,
  overridden_from: Int? = none,
  told: Set<Rule> = Set(),
}

// The rules that a sheet may have told its reader.
pub type Rule =
  | whole_holding
  | fractions
  | mix
  | odd_delivery
  | odd_return
  | same_day
  | later
  | fixed_parts
  | due_first
  | counted
  | lapse
  | earlier_parts
  | earlier_assets
  | cap_for_both
  | no_multiple
  | cut_minimum
  | cut_shared
  | cut_settles
  | afresh
  | cap_stays

pub fn Pile.value(self) -> Int { @worth * @counts_for / 10_000 }

pub fn Deal.uncut(self, owed: Int, counted: Int) -> Int {
  gap = max(0, owed - (@threshold else panic("the sheet gives no threshold"))) - counted
  (lower, upper) = (gap.abs() / @step * @step, gap.abs().ceil_div(@step) * @step)
  size = match if gap > 0 { @ways.0 } else { @ways.1 } {
    :unsaid => panic("the sheet doesn't say how to round")
    :up => upper
    :down => lower
    :nearest if gap < 0 and upper > counted => lower
    :nearest => if gap.abs() - lower < upper - gap.abs() { lower } else { upper }
  }

  if gap.abs() < @minimum or (@retests_minimum and size < @minimum) { return 0 }
  if gap > 0 { size } else { -size }
}

pub fn Deal.transfer(self, owed: Int, counted: Int) -> Int {
  uncut = @uncut(owed, counted)
  cap = @cap else return uncut
  if uncut < 0 { return uncut }
  if @told.has(:no_multiple) or (@told.has(:cut_minimum) and @minimum > 0) { return 0 }
  if uncut <= cap { return uncut }

  expect @told.has(:afresh)
  if @piles.size > 1 { expect @told.has(:cut_shared) }
  if @told.has(:later) { expect @told.has(:cut_settles) }
  if @overridden_from is not none { expect @told.has(:cap_stays) }

  step = @cut_step else panic("the sheet doesn't say how to cut")
  size = uncut - (uncut - cap).ceil_div(step) * step

  // The sheet has to have warned of a cap that leaves no delivery.
  expect size >= max(1, @minimum)
  size
}

fn Deal.delivery_parts(self, piles: [Pile], amount: Int) -> List<Int> {
  if @is_cash_only {
    return piles.map(pile => if pile.asset == 0 { amount } else { 0 })
  }

  odd_cents = amount % piles.size
  if odd_cents > 0 { expect @told.has(:odd_delivery) }
  var parts = List.filled(piles.size, amount / piles.size)
  for from_end in 1..=odd_cents { parts[piles.size - from_end] += 1 }
  parts
}

fn Deal.return_parts(self, piles: [Pile], amount: Int) -> List<Int> {
  var parts = List<Int>()
  for at in 0..piles.size - 1 {
    product = i128(amount - parts.sum()) * piles[at].value()
    among = piles[at..].sum(pile => pile.value())
    if product > 0 and product % among > 0 { expect @told.has(:odd_return) }
    parts.push(if product == 0 { 0 } else { Int(product / among) })
  }

  parts + [amount - parts.sum()]
}

fn Deal.settle(self, edit pile: Pile, amount: Int) {
  if pile.counts_for < 10_000 { expect @told.has(:whole_holding) and @told.has(:fractions) }
  if pile.value() + amount < 0 {
    expect @told.has(:lapse)
    pile.worth = 0
  } else {
    pile.worth = ((pile.value() + amount) * 10_000).ceil_div(pile.counts_for)
  }
}

pub fn Deal.settle_due(self, edit books: Books, day: Int) {
  for promise in books.promises.filter(it => it.due == day) {
    edit pile = books.piles[promise.at]
    if promise.called < day and @values_on(day) { expect @told.has(:due_first) }
    if @overridden_from is some(from) and promise.called < from { expect @told.has(:earlier_parts) }
    if @is_cash_only and pile.asset != 0 and promise.amount > 0 {
      expect @told.has(:earlier_assets)
    }

    @settle(edit pile, promise.amount)
  }

  books.promises.retain(it => it.due != day)
}

pub fn Deal.counted(self, books: Books) -> List<Pile> {
  var piles = copy books.piles
  for promise in books.promises {
    expect @told.has(:counted)
    @settle(edit piles[promise.at], promise.amount)
  }

  piles
}

fn Deal.time_of(self, pile: Pile) -> Int {
  expect @told.has(:same_day) != @told.has(:later)
  expect @told.has(:later) == @told.has(:fixed_parts)
    and @told.has(:later) == (pile.time is not none)
  pile.time else 0
}

// Makes a valuation's call, and returns its parts. None of them has settled yet.
pub fn Deal.call(self, edit books: Books, day: Int, owed: Int) -> List<Promise> {
  piles = @counted(books)
  transfer = @transfer(owed, piles.sum(pile => pile.value()))
  if piles.size > 1 { expect @told.has(:mix) }
  amounts = if transfer < 0 {
    @return_parts(piles, -transfer).map(part => -part)
  } else {
    @delivery_parts(piles, transfer)
  }

  var parts = List<Promise>()
  for at, amount in amounts {
    if amount != 0 {
      parts.push(Promise { at, amount, called: day, due: day + @time_of(piles[at]) })
    }
  }

  books.promises.extend(parts)
  parts
}

pub fn Books.uncovered(self, owed: Int) -> Int { max(0, owed - @piles.sum(pile => pile.worth)) }

pub fn Books.awaited(self, owed: Int) -> Int {
  min(@uncovered(owed), @promises.filter(it => it.amount > 0).sum(it => it.amount))
}

// The year's business days, and those of the week after it.
pub const dates: List<time.Date> = time.Date { year: 2027, month: 1, day: 4 }.through(time.Date {
  year: 2028,
  month: 1,
  day: 7,
}).filter(it => it.weekday() <= 5)

pub fn Deal.values_on(self, day: Int) -> Bool { @gives and @valued.falls_on(day) }

fn Valued.falls_on(self, day: Int) -> Bool {
  match self {
    :unsaid => panic("the sheet gives no valuation days")
    :each_day => true
    :on_weekday(weekday) => dates[day].weekday() == weekday
    :at_month_end => dates[day + 1].month != dates[day].month
  }
}
