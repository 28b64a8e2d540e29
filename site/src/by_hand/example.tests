// Works each example again by hand, from the sheet's English and the few figures that a reader has
// to take from it, and has to get all its other figures and dates.
import ../helpers { likely_choices, with_time }
import ../rules/choices { Choices }
import ../rules/market { Market, Story }
import ../rules/presets { Preset }
import ../rules/preview { Preview }
import ../rules/terms { Firm }
import ../words/example { Example }
import ../words/sheet { Sheet }
import ../words/working { Working }
import ./deal { Books, Deal, Pile, Promise }
import ./example_reader { AssetLine, Figures, Held, read_step, sums_noted }
import ./sheet_reader { elm_and_oak, read_sheet }

fn valuation(piles: [Pile]) -> Figures {
  lines = piles.map(pile => {
    discount: Int? = if pile.counts_for < 10_000 { 10_000 - pile.counts_for } else { none }
    AssetLine { asset: pile.asset, discount, market_value: pile.worth, counts_for: pile.value() }
  })

  Figures { cents: piles.sum(pile => pile.value()), lines }
}

// Adds up one figure of each line. There's no such step if there are no lines.
fn totaled(take lines: List<AssetLine>, figure: fn(AssetLine) -> Int?) -> Figures? {
  if lines.is_empty() { return none }
  Figures { cents: lines.sum(line => figure(line) else panic("each line has it")), lines }
}

fn movements(parts: [Promise], before: [Pile], after: [Pile]) -> Figures? {
  lines = parts.sorted_by(it => it.at).map(part => movement(part, before[part.at], after[part.at]))
  totaled(lines, line => line.counts_for)
}

fn movement(part: Promise, was: Pile, now: Pile) -> AssetLine {
  var line = AssetLine {
    asset: now.asset,
    market_value: (now.worth - was.worth).abs(),
    counts_for: (now.value() - was.value()).abs(),
  }

  if part.called < part.due { line.called = part.called }
  if now.counts_for < 10_000 {
    line.held_before = Held { market_value: was.worth, counts_for: was.value() }
    line.held_after = Held { market_value: now.worth, counts_for: now.value() }
  }

  line
}

// The piles that a valuation shows. An asset that has no line isn't held.
fn piles_in(held: Figures, deal: Deal) -> List<Pile> {
  deal.piles.map(pile => {
    line = held.lines.first_where(it => it.asset == pile.asset)
    Pile { ..pile, worth: line?.market_value else 0 }
  })
}

fn expect_cut_as_worded(deal: Deal, working: Working, owed: Int, counted: Int) {
  (uncut, transfer) = (deal.uncut(owed, counted), deal.transfer(owed, counted))
  expected: List<Int> = if uncut == transfer {
    []
  } else {
    [uncut, deal.cap else 0, uncut - transfer]
  }

  labels = ["Would have been", "Over the cap", "Cut by"]
  expect labels.filter_map(label => read_step(working, label)?.cents) == expected
}

// Takes the market values held from the example, and works out all the rest.
fn expect_transfer_as_worded(deal: Deal, working: Working, day: Int, owed: Int) {
  held = read_step(working, "Less what its collateral") else panic("a call has its holdings")
  before = piles_in(held, deal)
  expect held == valuation(before.filter(pile => pile.worth > 0))

  expect_cut_as_worded(deal, working, owed, held.cents)

  var books = Books { piles: before }
  parts = deal.call(edit books, day, owed)
  deal.settle_due(edit books, day)
  expect read_step(working, if parts.sum(it => it.amount) > 0 { "Delivered" } else { "Returned" })
    == some(movements(parts, before, books.piles) else panic("the sheet makes a call too"))
  expect read_step(working, "Its collateral then") == some(valuation(books.piles))
}

// What was held before the day's parts settled. Where there's no discount, that isn't spelled out.
fn opening_piles(held: Figures, deal: Deal, working: Working) -> List<Pile> {
  var piles = piles_in(held, deal)
  for (label, sign) in [("Delivered, from", 1), ("Returned, from", -1)] {
    for line in read_step(working, label)?.lines else [] {
      edit pile =
        piles[piles.find_where(it => it.asset == line.asset) else panic("it may be given")]
      moved = line.market_value else panic("what moves has a market value")
      pile.worth = line.held_before?.market_value else (pile.worth - sign * moved)
    }
  }

  piles
}

fn expect_settling_as_worded(deal: Deal, edit books: Books, working: Working, day: Int) {
  held = read_step(working, "The collateral held") else panic("a day has its holdings")
  opening = opening_piles(held, deal, working)
  due = books.promises.filter(it => it.due == day).sorted_by(it => it.at)
  books.piles = copy opening
  deal.settle_due(edit books, day)
  expect read_step(working, "Delivered, from")
    == movements(due.filter(it => it.amount > 0), opening, books.piles)
  expect read_step(working, "Returned, from")
    == movements(due.filter(it => it.amount < 0), opening, books.piles)
  expect held == valuation(books.piles.filter(pile => pile.worth > 0))

  lapsing = due.filter(part => -part.amount > opening[part.at].value()).map(part => {
    pile = opening[part.at]
    AssetLine { asset: pile.asset, to_go_back: -part.amount, lapses: -part.amount - pile.value() }
  })

  expect read_step(working, "Lapses") == totaled(lapsing, line => line.lapses)

  waiting = books.promises.map(it => {
    AssetLine { asset: opening[it.at].asset, called: it.called, due: it.due, counts_for: it.amount }
  })

  expect read_step(working, "On its way") == totaled(waiting, line => line.counts_for)
}

fn expect_call_as_worded(deal: Deal, edit books: Books, working: Working, day: Int, owed: Int) {
  (before, counted) = (copy books.piles, deal.counted(books))
  total = counted.sum(pile => pile.value())
  lapsing = total - before.sum(pile => pile.value()) - books.promises.sum(it => it.amount)
  var lines = List<AssetLine>()
  if not books.promises.is_empty() {
    for at, pile in before {
      lines.push(AssetLine { asset: pile.asset, held: pile.value(), counted: counted[at].value() })
    }
  }

  expect read_step(working, "Less what its collateral") == some(Figures { cents: total, lines })
  expect sums_noted(working, "Less what its collateral") == [lapsing].filter(it => it > 0)

  expect_cut_as_worded(deal, working, owed, total)

  parts = deal.call(edit books, day, owed)
  transfer = parts.sum(part => part.amount)
  label = if transfer > 0 {
    "Delivery called"
  } else if transfer < 0 {
    "Return called"
  } else {
    "Called"
  }

  called = parts.map(it => {
    AssetLine { asset: before[it.at].asset, due: it.due, counts_for: it.amount.abs() }
  })

  expect read_step(working, label) == some(Figures { cents: transfer.abs(), lines: called })

  deal.settle_due(edit books, day)
  at_once = movements(parts.filter(it => it.due == day), before, books.piles)
  expect read_step(working, if transfer > 0 { "Delivered at once" } else { "Returned at once" })
    == at_once
  expect read_step(working, "The collateral then") == at_once.map(_ => valuation(books.piles))
}

// With time to settle, the reader also keeps a note of the parts that they've worked out so far.
fn expect_day_as_worded(deal: Deal, edit books: Books, working: Working, day: Int, owed: Int) {
  expect_settling_as_worded(deal, edit books, working, day)
  if deal.values_on(day) { expect_call_as_worded(deal, edit books, working, day, owed) }
  expect read_step(working, "Left uncovered")?.cents == books.uncovered(owed)
  expect sums_noted(working, "Left uncovered")
    == [books.piles.sum(pile => pile.worth), books.awaited(owed)].filter(it => it > 0)
}

fn expect_examples_as_worded(choices: Choices, market: Market) {
  preview = Preview(choices, market)
  for (firm, name) in [(Firm.theirs, "Oak"), (Firm.ours, "Elm")] {
    (usual, later) = read_sheet(Sheet(preview.clauses, elm_and_oak), name, market.downgrade_day)
    var books = Books { piles: usual.piles }
    for day, entry in preview.entries(firm) {
      if entry.transfer() == 0 and books.promises.is_empty() { continue }
      working = Example(preview, day, elm_and_oak).workings.first_where(it => it.firm == firm)
        else panic("a transfer has a working until it has settled")
      deal = if day < market.downgrade_day { usual } else { later }
      owed = read_step(working, "{name} owes")?.cents else panic("a day has its debt")
      if deal.told.has(:same_day) {
        expect_transfer_as_worded(deal, working, day, owed)
      } else {
        expect_day_as_worded(deal, edit books, working, day, owed)
      }
    }
  }
}

test "a calculator gets every figure of each transfer, under the presets" (
  preset: Preset,
  story: Story,
) {
  expect_examples_as_worded(each(preset.choices(), with_time(preset)), story.market())
}

test "a calculator gets every figure of each transfer, under likely terms" (
  seed: Int,
  story: Story,
) {
  expect_examples_as_worded(likely_choices(seed), story.market())
}

test "a calculator gets every figure of each transfer, under extreme terms" (
  choices: Choices,
  story: Story,
) {
  expect_examples_as_worded(choices, story.market())
}
