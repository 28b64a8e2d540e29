// Works each example again by hand, from the sheet's English and the few figures that a reader has
// to take from it, and has to get all its other figures and dates.
import time
import ../helpers { likely_choices, with_time }
import ../rules/choices { Choices }
import ../rules/market { Market, Story }
import ../rules/presets { Preset }
import ../rules/preview { Preview }
import ../rules/terms { Firm }
import ../words/example { Example }
import ../words/sheet { Sheet }
import ../words/working { Working }
import ./deal { Books, Deal, Pile, Promise, dates }
import ./sheet_reader { blank_out, elm_and_oak, read_sheet }

const month_names = [
  "Jan", "Feb", "Mar", "Apr", "May", "Jun", "Jul", "Aug", "Sep", "Oct", "Nov", "Dec",
]

// The numbers in a line, and then each of its dates, as a business day.
fn numbers_in(line: Str) -> List<Int> {
  var numbers = blank_out(line.replace("−", "")).1
  if line.contains("−") { numbers[numbers.size - 1] *= -1 }
  words = line.words().list()
  for at, word in words {
    month = 1 + (month_names.find(word) else continue)
    year = if words.get(at + 1) == "2028" { 2028 } else { 2027 }
    day = words[at - 1].to_int() else panic("a date has a day")
    numbers.push(dates.find(time.Date { year, month, day }) else panic("it's a business day"))
  }

  numbers
}

// A step's own sum, and then the numbers in each of its lines.
type Figures = (Int, List<List<Int>>)

fn figures_of(working: Working, label: Str) -> Figures? {
  step = try working.steps.first_where(it => it.label.starts_with(label))
  lines = step.columns?.lines else []
  (step.cents, lines.map(line => numbers_in("{line.label} {line.note} {line.cells.join(" ")}")))
}

fn noted(working: Working, label: Str) -> List<Int> {
  working.steps
    .filter(it => it.label.starts_with(label))
    .flat_map(it => it.notes)
    .flat_map(it => numbers_in(it))
}

fn row(numbers: [Int]) -> List<Int> { numbers }

fn pile_figures(pile: Pile) -> List<Int> {
  if pile.counts_for == 10_000 { return [pile.asset, pile.worth, pile.worth] }
  [pile.asset, 10_000 - pile.counts_for, pile.worth, pile.value()]
}

fn valuation(piles: [Pile]) -> Figures {
  (piles.sum(pile => pile.value()), piles.map(pile => pile_figures(pile)))
}

fn movements(parts: [Promise], before: [Pile], after: [Pile]) -> Figures? {
  if parts.is_empty() { return none }
  var total = 0, lines = List<List<Int>>()
  for part in parts.sorted_by(it => it.at) {
    (was, now) = (before[part.at], after[part.at])
    moved = (now.value() - was.value()).abs()
    total += moved
    lines.push([now.asset, (now.worth - was.worth).abs(), moved])
    if part.called < part.due { lines[lines.size - 1].push(part.called) }
    if now.counts_for < 10_000 {
      for held in [was, now] { lines.push([held.worth, held.value()]) }
    }
  }

  (total, lines)
}

// The market values in a valuation's lines.
fn read_piles(deal: Deal, held: Figures) -> List<Pile> {
  deal.piles.map(pile => {
    line = held.1.first_where(it => it[0] == pile.asset)
    Pile { ..pile, worth: line.map(it => it[it.size - 2]) else 0 }
  })
}

fn expect_cut_as_worded(deal: Deal, working: Working, owed: Int, held: Int) {
  (uncut, transfer) = (deal.uncut(owed, held), deal.transfer(owed, held))
  shown =
    ["Would have been", "Over the cap", "Cut by"].filter_map(label => figures_of(working, label)?.0)
  expect shown
    == if uncut == transfer { [] } else { row([uncut, deal.cap else 0, uncut - transfer]) }
}

// Takes what's owed and the market values held from the example, and works out all the rest.
fn expect_transfer_as_worded(deal: Deal, working: Working, day: Int) {
  opening = figures_of(working, "Less what its collateral") else panic("a call has its holdings")
  before = read_piles(deal, opening)
  expect opening == valuation(before.filter(pile => pile.worth > 0))

  expect_cut_as_worded(deal, working, working.steps[0].cents, opening.0)

  var books = Books { piles: before }
  parts = deal.call(edit books, day, working.steps[0].cents)
  deal.settle_due(edit books, day)
  expect figures_of(working, if parts[0].amount > 0 { "Delivered" } else { "Returned" })
    == movements(parts, before, books.piles)
  expect figures_of(working, "Its collateral then") == some(valuation(books.piles))
}

// What was held before the day's parts settled. Where there's no discount, that isn't spelled out.
fn read_opening(deal: Deal, working: Working, held: Figures) -> List<Pile> {
  var piles = read_piles(deal, held)
  for (label, sign) in [("Delivered, from", 1), ("Returned, from", -1)] {
    lines = figures_of(working, label)?.1 else []
    for at, line in lines {
      if line.size < 4 { continue }
      edit pile = piles[piles.find_where(it => it.asset == line[0]) else panic("it may be given")]
      pile.worth = if pile.counts_for < 10_000 {
        lines[at + 1][0]
      } else {
        pile.worth - sign * line[1]
      }
    }
  }

  piles
}

fn expect_settling_as_worded(deal: Deal, edit books: Books, working: Working, day: Int) {
  held = figures_of(working, "The collateral held") else panic("a day has its holdings")
  opening = read_opening(deal, working, held)
  due = books.promises.filter(it => it.due == day).sorted_by(it => it.at)
  books.piles = copy opening
  deal.settle_due(edit books, day)
  expect figures_of(working, "Delivered, from")
    == movements(due.filter(it => it.amount > 0), opening, books.piles)
  expect figures_of(working, "Returned, from")
    == movements(due.filter(it => it.amount < 0), opening, books.piles)
  expect held == valuation(books.piles.filter(pile => pile.worth > 0))

  lapses = due
    .map(it => row([opening[it.at].asset, -it.amount, -it.amount - opening[it.at].value()]))
    .filter(line => line[2] > 0)
  expect figures_of(working, "Lapses")
    == if lapses.is_empty() { none } else { some((lapses.sum(line => line[2]), lapses)) }

  waiting = books.promises.map(it => row([opening[it.at].asset, it.amount, it.called, it.due]))
  expect figures_of(working, "On its way")
    == if waiting.is_empty() { none } else { some((waiting.sum(line => line[1]), waiting)) }
}

fn expect_call_as_worded(deal: Deal, edit books: Books, working: Working, day: Int, owed: Int) {
  (before, counted) = (copy books.piles, deal.counted(books))
  total = counted.sum(pile => pile.value())
  lapsing = total - before.sum(pile => pile.value()) - books.promises.sum(it => it.amount)
  var lines = List<List<Int>>()
  if not books.promises.is_empty() {
    for at, pile in before { lines.push([pile.asset, pile.value(), counted[at].value()]) }
  }

  expect figures_of(working, "Less what its collateral") == some((total, lines))
  expect noted(working, "Less what its collateral") == [lapsing].filter(it => it > 0)

  expect_cut_as_worded(deal, working, owed, total)

  parts = deal.call(edit books, day, owed)
  transfer = parts.sum(part => part.amount)
  label = if transfer > 0 {
    "Delivery called"
  } else if transfer < 0 {
    "Return called"
  } else {
    "Called"
  }

  expect figures_of(working, label)
    == some((transfer.abs(), parts.map(it => row([before[it.at].asset, it.amount.abs(), it.due]))))

  deal.settle_due(edit books, day)
  at_once = movements(parts.filter(it => it.due == day), before, books.piles)
  expect figures_of(working, if transfer > 0 { "Delivered at once" } else { "Returned at once" })
    == at_once
  expect figures_of(working, "The collateral then") == at_once.map(_ => valuation(books.piles))
}

// With time to settle, the reader also keeps a note of the parts that they've worked out so far.
fn expect_day_as_worded(deal: Deal, edit books: Books, working: Working, day: Int, name: Str) {
  owed = figures_of(working, "{name} owes")?.0 else panic("a day has its debt")
  expect_settling_as_worded(deal, edit books, working, day)
  if deal.values_on(day) { expect_call_as_worded(deal, edit books, working, day, owed) }
  expect figures_of(working, "Left uncovered")?.0 == books.uncovered(owed)
  expect noted(working, "Left uncovered")
    == [books.piles.sum(pile => pile.worth), books.awaited(owed)].filter(it => it > 0)
}

fn expect_examples_as_worded(choices: Choices, market: Market) {
  preview = Preview(choices, market)
  for (firm, name) in [(Firm.theirs, "Oak"), (Firm.ours, "Elm")] {
    (usual, later) = read_sheet(Sheet(preview.clauses, elm_and_oak), name, market.downgrade_day)
    var books = Books { piles: usual.piles }
    for day, entry in preview.entries(firm) {
      if entry.transfer() == 0 and books.promises.is_empty() { continue }
      working = Example(preview, day, elm_and_oak).workings.first_where(it => it.firm == firm)
        else panic("a transfer has a working until it has settled")
      deal = if day < market.downgrade_day { usual } else { later }
      if deal.told.has(:same_day) {
        expect_transfer_as_worded(deal, working, day)
      } else {
        expect_day_as_worded(deal, edit books, working, day, name)
      }
    }
  }
}

test "a calculator gets every figure of each transfer, under the presets" (
  preset: Preset,
  story: Story,
) {
  expect_examples_as_worded(each(preset.choices(), with_time(preset)), story.market())
}

test "a calculator gets every figure of each transfer, under likely terms" (
  seed: Int,
  story: Story,
) {
  expect_examples_as_worded(likely_choices(seed), story.market())
}

test "a calculator gets every figure of each transfer, under extreme terms" (
  choices: Choices,
  story: Story,
) {
  expect_examples_as_worded(choices, story.market())
}
