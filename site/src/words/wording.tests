// A plain model of someone who is given only the sheet's English and the market, and works the year
// out by hand. It shares none of the rules' code, and has to get the replay's figures and the
// worked example's to the cent. Wherever a cent turns on a rule, the sheet has to have given that
// rule. If you reword a clause, make sure that what the model does for it is still what it says.
import time
import ../helpers { likely_choices, with_time }
import ../rules/choices { Choices, Names }
import ../rules/market { Market, Story }
import ../rules/presets { Preset }
import ../rules/preview { Preview }
import ../rules/terms { Firm }
import ./example { Example }
import ./sheet { Sheet }
import ./working { Working }

// The order of the market's prices.
const asset_names: List<Text> = ["Cash", "Government bonds", "Corporate bonds", "Listed shares"]
const day_names: List<Text> = ["Monday", "Tuesday", "Wednesday", "Thursday", "Friday"]

type Valued = unsaid | each_day | on_weekday(Int) | at_month_end
type Way = unsaid | up | down | nearest

// `counts_for` is in hundredths of a percent.
data Pile { asset: Int, counts_for: Int, worth: Int = 0, time: Int? = none }

// A part that has been called, for the pile at `at`.
data Promise { at: Int, amount: Int, called: Int, due: Int }

data Books { piles: List<Pile>, promises: List<Promise> = [] }

// What the sheet asks of one firm.
data Deal {
  gives: Bool = false,
  threshold: Int? = none,
  valued: Valued = :unsaid,
  minimum: Int = 0,
  retests_minimum: Bool = false,
  step: Int = 1,
  ways: (Way, Way) = (:unsaid, :unsaid),  // For deliveries, and for returns.
  cap: Int? = none,
  cut_step: Int? = none,  // A delivery that's cut becomes a multiple of this.
  piles: List<Pile> = [],
  is_cash_only: Bool = false,
  overridden_from: Int? = none,
  told: Set<Rule> = Set(),
}

type Rule =
  | whole_holding
  | fractions
  | mix
  | odd_delivery
  | odd_return
  | same_day
  | later
  | fixed_parts
  | due_first
  | counted
  | lapse
  | earlier_parts
  | earlier_assets
  | cap_for_both
  | no_multiple
  | cut_minimum
  | cut_shared
  | cut_settles
  | afresh
  | cap_stays

// Puts # in place of each asset, weekday, sum, percentage and time, and returns their numbers.
fn blank_out(sentence: Str) -> (Text, List<Int>) {
  var text: Text = sentence, figures = List<Int>(), words = List<Text>()
  for names in [asset_names, day_names] {
    for at, name in names {
      if text.contains(name) { figures.push(at) }
      text = text.replace(name, "#")
    }
  }

  for days in 1..=5 {
    phrase = days.with_noun("business day", "business days")
    if text.contains(phrase) { figures.push(days) }
    text = text.replace(phrase, "#")
  }

  for word in text.split(' ') {
    bare = word.strip_suffix(".") else word.strip_suffix(",") else word
    if (bare.strip_prefix("$") else bare.strip_suffix("%")) is some(number) {
      (units, decimals) = number.cut('.')
      digits = units.replace(",", "") + "{decimals else ""}00"[..2]
      figures.push(digits.to_int() else panic("a figure has only digits"))
      words.push("#{word[bare.size..]}")
    } else {
      words.push(word)
    }
  }

  (words.join(" "), figures)
}

fn Deal.round(edit self, step: Int, deliveries: Way, returns: Way) {
  @step = step
  @ways = (deliveries, returns)
}

fn Deal.set_time(edit self, asset: Int, days: Int) {
  at = @piles.find_where(pile => pile.asset == asset)
    else panic("only what may be given has a time")
  @piles[at].time = days
}

fn Deal.read(edit self, sentence: Str, name: Str) {
  (words, figures) = blank_out(sentence)
  match words[..] {
    "Each firm gives collateral to the other, as security for what it owes." => @gives = true
    "Oak gives collateral to Elm, as security for what it owes. Elm gives none." =>
      @gives = name == "Oak"
    "The collateral needed is the whole of what is owed, from the first cent." => @threshold = 0
    "The threshold for Oak is #." => if name == "Oak" { @threshold = figures[0] }
    "The threshold for Elm is #." => if name == "Elm" { @threshold = figures[0] }
    "The trades and the collateral are valued every business day." => @valued = :each_day
    "The trades and the collateral are valued every #." => @valued = :on_weekday(figures[0] + 1)
    "The trades and the collateral are valued on the last business day of each month." =>
      @valued = :at_month_end
    "The minimum transfer is #. Nothing moves for a smaller difference." => @minimum = figures[0]
    "Each transfer is made to the exact cent." => @round(1, :down, :down)
    "Deliveries are rounded up, and returns are rounded down, to a multiple of #." =>
      @round(figures[0], :up, :down)
    "Deliveries and returns are both rounded down to a multiple of #." =>
      @round(figures[0], :down, :down)
    "Each transfer is rounded to the nearest multiple of #, and a half goes up. A return is rounded down if it would otherwise be more than is held." =>
      @round(figures[0], :nearest, :nearest)
    "A transfer has to reach the minimum both before and after it is rounded." =>
      @retests_minimum = true
    "The cap on each delivery is #. It goes by what the whole delivery counts for, and not by its market value. Returns have no cap." =>
      @cap = figures[0]
    "The cap applies to both firms." => @told.add(:cap_for_both)
    "A delivery that would be over the cap is cut down to the cap." => @cut_step = 1
    "A delivery that would be over the cap once it is rounded is cut down by as little as it can be, to the largest multiple of # that is within the cap." =>
      @cut_step = figures[0]
    "The cap is less than one such multiple, so nothing can be delivered." =>
      @told.add(:no_multiple)
    "A delivery that is cut still has to reach the minimum. None can under this cap, so nothing is delivered while the minimum applies." =>
      @told.add(:cut_minimum)
    "A delivery that is cut is then shared among the assets like any other." =>
      @told.add(:cut_shared)
    "A delivery that is cut settles like any other. What is cut from it does not count as being on its way." =>
      @told.add(:cut_settles)
    "What is cut from a delivery is not carried forward. The next valuation works out the difference afresh." =>
      @told.add(:afresh)
    "# may be given, and will count in full." =>
      @piles.push(Pile { asset: figures[0], counts_for: 10_000 })
    "# may be given at a discount of #, and will count for # of market value." => {
      expect figures[1] + figures[2] == 10_000
      @piles.push(Pile { asset: figures[0], counts_for: figures[2] })
    }
    "A discount is taken from all that is held of an asset, and not from each transfer. When an asset moves, its holding becomes the least, in whole cents, that counts for the new total." =>
      @told.add(:whole_holding)
    "Where a discount leaves a fraction of a cent, the fraction does not count." =>
      @told.add(:fractions)
    "A delivery is shared equally among these assets, by what they count for. A return is taken from them in proportion to what each counts for." =>
      @told.add(:mix)
    "If a delivery does not divide equally, the odd cents go one each to the assets named last." =>
      @told.add(:odd_delivery)
    "A return is worked out asset by asset, in the order above. Each gives its proportion, among itself and those after it, of what is still to be returned, less any fraction of a cent. The last gives the rest." =>
      @told.add(:odd_return)
    "If a firm's collateral then counts for less than is needed, it delivers the difference that day. If it counts for more, the difference is returned that day." =>
      @told.add(:same_day)
    "If a firm's collateral then counts for less than is needed, a delivery of the difference is called. If it counts for more, a return of the difference is called." =>
      @told.add(:later)
    "Each asset's part of a delivery or a return is fixed on the day of the call, as a sum that it must count for. It settles after that asset's time, valuation day or not, at the price on the day that it settles." =>
      @told.add(:fixed_parts)
    "# will settle on the day of the call, straight after it." => @set_time(figures[0], 0)
    "# will settle # after the call." => @set_time(figures[0], figures[1])
    "Parts that are due on a valuation day settle before the valuation." => @told.add(:due_first)
    "At a valuation, each asset counts as it would if its parts that are on their way all settled then, oldest first. The difference and every later step of the call, including the most that can be returned, go by that in place of what is held." =>
      @told.add(:counted)
    "If a holding has fallen to count for less than a part that is to be returned from it, all of the holding goes back, and the rest of that part lapses." =>
      @told.add(:lapse)

    // The model always does what these say.
    "What a firm owes is the net sum that it would pay if all their trades ended that day." => {}
    "The collateral needed from a firm is what it owes above its threshold." => {}
    else => expect sentence == "a sentence that the model knows"
  }
}

const overriding = "If Oak is rated below investment grade, this section overrides the others from that day, for the collateral that Oak gives."

fn Deal.read_override(edit self, sentence: Str) {
  (words, figures) = blank_out(sentence)
  match words[..] {
    "Its threshold falls to #." => {
      expect figures[0] < (@threshold else 0)
      @threshold = figures[0]
    }
    "The minimum transfer no longer applies." => @minimum = 0
    "What it owes and its collateral are valued every business day." => @valued = :each_day
    "New deliveries have to be in cash. What it has already given still counts." =>
      @is_cash_only = true
    "This section changes only the calls that are made from that day on. Earlier parts settle as they were called." =>
      @told.add(:earlier_parts)
    "A delivery that was called before that day is not a new one, so its parts settle even if they are not in cash." =>
      @told.add(:earlier_assets)
    "The cap on each delivery still applies." => @told.add(:cap_stays)
    else => expect sentence == "a sentence that the model knows"
  }
}

// Returns a firm's deal before the downgrade, and after it.
fn read_sheet(sheet: Sheet, name: Str, downgrade_day: Int) -> (Deal, Deal) {
  var usual = Deal {}, overrides = List<Text>()
  for section in sheet.sections {
    sentences = section.lines.map(line => line.text)
    expect Set.of(sentences).size == sentences.size
    if sentences[0] == overriding {
      overrides.extend(sentences[1..])
    } else {
      for sentence in sentences { usual.read(sentence, name) }
    }
  }

  if name == "Elm" and usual.gives and usual.cap is not none {
    expect usual.told.has(:cap_for_both)
  }

  var later = copy usual
  if name == "Oak" {
    if not overrides.is_empty() { later.overridden_from = downgrade_day }
    for sentence in overrides { later.read_override(sentence) }
  }

  (usual, later)
}

fn Pile.value(self) -> Int { @worth * @counts_for / 10_000 }

fn Deal.uncut(self, owed: Int, held: Int) -> Int {
  gap = max(0, owed - (@threshold else panic("the sheet gives no threshold"))) - held
  (lower, upper) = (gap.abs() / @step * @step, gap.abs().ceil_div(@step) * @step)
  size = match if gap > 0 { @ways.0 } else { @ways.1 } {
    :unsaid => panic("the sheet doesn't say how to round")
    :up => upper
    :down => lower
    :nearest if gap < 0 and upper > held => lower
    :nearest => if gap.abs() - lower < upper - gap.abs() { lower } else { upper }
  }

  if gap.abs() < @minimum or (@retests_minimum and size < @minimum) { return 0 }
  if gap > 0 { size } else { -size }
}

fn Deal.transfer(self, owed: Int, held: Int) -> Int {
  uncut = @uncut(owed, held)
  cap = @cap else return uncut
  if uncut < 0 { return uncut }
  if @told.has(:no_multiple) or (@told.has(:cut_minimum) and @minimum > 0) { return 0 }
  if uncut <= cap { return uncut }

  expect @told.has(:afresh)
  if @piles.size > 1 { expect @told.has(:cut_shared) }
  if @told.has(:later) { expect @told.has(:cut_settles) }
  if @overridden_from is not none { expect @told.has(:cap_stays) }

  step = @cut_step else panic("the sheet doesn't say how to cut")
  size = uncut - (uncut - cap).ceil_div(step) * step

  // The sheet has to have warned of a cap that leaves no delivery.
  expect size >= max(1, @minimum)
  size
}

fn Deal.delivery_parts(self, piles: [Pile], amount: Int) -> List<Int> {
  if @is_cash_only {
    return piles.map(pile => if pile.asset == 0 { amount } else { 0 })
  }

  odd_cents = amount % piles.size
  if odd_cents > 0 { expect @told.has(:odd_delivery) }
  var parts = List.filled(piles.size, amount / piles.size)
  for from_end in 1..=odd_cents { parts[piles.size - from_end] += 1 }
  parts
}

fn Deal.return_parts(self, piles: [Pile], amount: Int) -> List<Int> {
  var parts = List<Int>()
  for at in 0..piles.size - 1 {
    product = i128(amount - parts.sum()) * piles[at].value()
    among = piles[at..].sum(pile => pile.value())
    if product > 0 and product % among > 0 { expect @told.has(:odd_return) }
    parts.push(if product == 0 { 0 } else { Int(product / among) })
  }

  parts + [amount - parts.sum()]
}

fn Deal.settle(self, edit pile: Pile, amount: Int) {
  if pile.counts_for < 10_000 { expect @told.has(:whole_holding) and @told.has(:fractions) }
  if pile.value() + amount < 0 {
    expect @told.has(:lapse)
    pile.worth = 0
  } else {
    pile.worth = ((pile.value() + amount) * 10_000).ceil_div(pile.counts_for)
  }
}

fn Deal.settle_due(self, edit books: Books, day: Int) {
  for promise in books.promises.filter(it => it.due == day) {
    edit pile = books.piles[promise.at]
    if promise.called < day and @values_on(day) { expect @told.has(:due_first) }
    if @overridden_from is some(from) and promise.called < from { expect @told.has(:earlier_parts) }
    if @is_cash_only and pile.asset != 0 and promise.amount > 0 {
      expect @told.has(:earlier_assets)
    }

    @settle(edit pile, promise.amount)
  }

  books.promises.retain(it => it.due != day)
}

fn Deal.counted(self, books: Books) -> List<Pile> {
  var piles = copy books.piles
  for promise in books.promises {
    expect @told.has(:counted)
    @settle(edit piles[promise.at], promise.amount)
  }

  piles
}

fn Deal.time_of(self, pile: Pile) -> Int {
  expect @told.has(:same_day) != @told.has(:later)
  expect @told.has(:later) == @told.has(:fixed_parts)
    and @told.has(:later) == (pile.time is not none)
  pile.time else 0
}

// Makes a valuation's call, and returns its parts. None of them has settled yet.
fn Deal.call(self, edit books: Books, day: Int, owed: Int) -> List<Promise> {
  piles = @counted(books)
  transfer = @transfer(owed, piles.sum(pile => pile.value()))
  if piles.size > 1 { expect @told.has(:mix) }
  amounts = if transfer < 0 {
    @return_parts(piles, -transfer).map(part => -part)
  } else {
    @delivery_parts(piles, transfer)
  }

  var parts = List<Promise>()
  for at, amount in amounts {
    if amount != 0 {
      parts.push(Promise { at, amount, called: day, due: day + @time_of(piles[at]) })
    }
  }

  books.promises.extend(parts)
  parts
}

fn Books.uncovered(self, owed: Int) -> Int { max(0, owed - @piles.sum(pile => pile.worth)) }

fn Books.awaited(self, owed: Int) -> Int {
  min(@uncovered(owed), @promises.filter(it => it.amount > 0).sum(it => it.amount))
}

// The year's business days, and those of the week after it.
const dates: List<time.Date> = time.Date { year: 2027, month: 1, day: 4 }.through(time.Date {
  year: 2028,
  month: 1,
  day: 7,
}).filter(it => it.weekday() <= 5)

fn Deal.values_on(self, day: Int) -> Bool { @gives and @valued.falls_on(day) }

fn Valued.falls_on(self, day: Int) -> Bool {
  match self {
    :unsaid => panic("the sheet gives no valuation days")
    :each_day => true
    :on_weekday(weekday) => dates[day].weekday() == weekday
    :at_month_end => dates[day + 1].month != dates[day].month
  }
}

const elm_and_oak = Names { ours: "Elm", theirs: "Oak" }

fn expect_year_as_worded(choices: Choices, market: Market, firm: Firm) {
  preview = Preview(choices, market)
  (name, sign) = if firm == :theirs { ("Oak", 1) } else { ("Elm", -1) }
  (usual, later) = read_sheet(Sheet(preview.clauses, elm_and_oak), name, market.downgrade_day)
  var books = Books { piles: usual.piles }
  for day, quote in market.quotes {
    for edit pile in books.piles {
      pile.worth =
        pile.worth * quote.prices[pile.asset] / market.quotes[max(0, day - 1)].prices[pile.asset]
    }

    deal = if day < market.downgrade_day { usual } else { later }
    owed = max(0, sign * quote.exposure)
    deal.settle_due(edit books, day)
    parts = if deal.values_on(day) { deal.call(edit books, day, owed) } else { [] }
    deal.settle_due(edit books, day)

    entry = preview.entries(firm)[day]
    expect (day, entry.transfer()) == (day, parts.sum(part => part.amount))
    expect entry.last_due().map(due => Int(due)) == parts.map(part => part.due).max()
    expect entry.after.map(it => (Int(it.holding.asset), Int(it.holding.worth)))
      == books.piles.map(pile => (pile.asset, pile.worth))
    expect entry.uncovered() == books.uncovered(owed) and entry.awaited() == books.awaited(owed)
  }
}

test "the year goes as the sheet's English says, under likely terms" (seed: Int, story: Story) {
  for firm in Firm.all {
    expect_year_as_worded(likely_choices(seed), story.market(), firm)
  }
}

test "the year goes as the sheet's English says, under extreme terms" (
  choices: Choices,
  story: Story,
) {
  for firm in Firm.all { expect_year_as_worded(choices, story.market(), firm) }
}

const month_names = [
  "Jan", "Feb", "Mar", "Apr", "May", "Jun", "Jul", "Aug", "Sep", "Oct", "Nov", "Dec",
]

// The numbers in a line, and then each of its dates, as a business day.
fn numbers_in(line: Str) -> List<Int> {
  var numbers = blank_out(line.replace("−", "")).1
  if line.contains("−") { numbers[numbers.size - 1] *= -1 }
  words = line.words().list()
  for at, word in words {
    month = 1 + (month_names.find(word) else continue)
    year = if words.get(at + 1) == "2028" { 2028 } else { 2027 }
    day = words[at - 1].to_int() else panic("a date has a day")
    numbers.push(dates.find(time.Date { year, month, day }) else panic("it's a business day"))
  }

  numbers
}

// A step's own sum, and then the numbers in each of its lines.
type Figures = (Int, List<List<Int>>)

fn Working.figures(self, label: Str) -> Figures? {
  step = try @steps.first_where(it => it.label.starts_with(label))
  lines = step.columns?.lines else []
  (step.cents, lines.map(line => numbers_in("{line.label} {line.note} {line.cells.join(" ")}")))
}

fn Working.noted(self, label: Str) -> List<Int> {
  @steps
    .filter(it => it.label.starts_with(label))
    .flat_map(it => it.notes)
    .flat_map(it => numbers_in(it))
}

fn row(numbers: [Int]) -> List<Int> { numbers }

fn Pile.figures(self) -> List<Int> {
  if @counts_for == 10_000 { return [@asset, @worth, @worth] }
  [@asset, 10_000 - @counts_for, @worth, @value()]
}

fn valuation(piles: [Pile]) -> Figures {
  (piles.sum(pile => pile.value()), piles.map(pile => pile.figures()))
}

fn movements(parts: [Promise], before: [Pile], after: [Pile]) -> Figures? {
  if parts.is_empty() { return none }
  var total = 0, lines = List<List<Int>>()
  for part in parts.sorted_by(it => it.at) {
    (was, now) = (before[part.at], after[part.at])
    moved = (now.value() - was.value()).abs()
    total += moved
    lines.push([now.asset, (now.worth - was.worth).abs(), moved])
    if part.called < part.due { lines[lines.size - 1].push(part.called) }
    if now.counts_for < 10_000 {
      for held in [was, now] { lines.push([held.worth, held.value()]) }
    }
  }

  (total, lines)
}

// The market values in a valuation's lines.
fn read_piles(deal: Deal, held: Figures) -> List<Pile> {
  deal.piles.map(pile => {
    line = held.1.first_where(it => it[0] == pile.asset)
    Pile { ..pile, worth: line.map(it => it[it.size - 2]) else 0 }
  })
}

fn expect_cut_as_worded(deal: Deal, working: Working, owed: Int, held: Int) {
  (uncut, transfer) = (deal.uncut(owed, held), deal.transfer(owed, held))
  shown =
    ["Would have been", "Over the cap", "Cut by"].filter_map(label => working.figures(label)?.0)
  expect shown
    == if uncut == transfer { [] } else { row([uncut, deal.cap else 0, uncut - transfer]) }
}

// Takes what's owed and the market values held from the example, and works out all the rest.
fn expect_transfer_as_worded(deal: Deal, working: Working, day: Int) {
  opening = working.figures("Less what its collateral") else panic("a call has its holdings")
  before = read_piles(deal, opening)
  expect opening == valuation(before.filter(pile => pile.worth > 0))

  expect_cut_as_worded(deal, working, working.steps[0].cents, opening.0)

  var books = Books { piles: before }
  parts = deal.call(edit books, day, working.steps[0].cents)
  deal.settle_due(edit books, day)
  expect working.figures(if parts[0].amount > 0 { "Delivered" } else { "Returned" })
    == movements(parts, before, books.piles)
  expect working.figures("Its collateral then") == some(valuation(books.piles))
}

// What was held before the day's parts settled. Where there's no discount, that isn't spelled out.
fn read_opening(deal: Deal, working: Working, held: Figures) -> List<Pile> {
  var piles = read_piles(deal, held)
  for (label, sign) in [("Delivered, from", 1), ("Returned, from", -1)] {
    lines = working.figures(label)?.1 else []
    for at, line in lines {
      if line.size < 4 { continue }
      edit pile = piles[piles.find_where(it => it.asset == line[0]) else panic("it may be given")]
      pile.worth = if pile.counts_for < 10_000 {
        lines[at + 1][0]
      } else {
        pile.worth - sign * line[1]
      }
    }
  }

  piles
}

fn expect_settling_as_worded(deal: Deal, edit books: Books, working: Working, day: Int) {
  held = working.figures("The collateral held") else panic("a day has its holdings")
  opening = read_opening(deal, working, held)
  due = books.promises.filter(it => it.due == day).sorted_by(it => it.at)
  books.piles = copy opening
  deal.settle_due(edit books, day)
  expect working.figures("Delivered, from")
    == movements(due.filter(it => it.amount > 0), opening, books.piles)
  expect working.figures("Returned, from")
    == movements(due.filter(it => it.amount < 0), opening, books.piles)
  expect held == valuation(books.piles.filter(pile => pile.worth > 0))

  lapses = due
    .map(it => row([opening[it.at].asset, -it.amount, -it.amount - opening[it.at].value()]))
    .filter(line => line[2] > 0)
  expect working.figures("Lapses")
    == if lapses.is_empty() { none } else { some((lapses.sum(line => line[2]), lapses)) }

  waiting = books.promises.map(it => row([opening[it.at].asset, it.amount, it.called, it.due]))
  expect working.figures("On its way")
    == if waiting.is_empty() { none } else { some((waiting.sum(line => line[1]), waiting)) }
}

fn expect_call_as_worded(deal: Deal, edit books: Books, working: Working, day: Int, owed: Int) {
  (before, counted) = (copy books.piles, deal.counted(books))
  total = counted.sum(pile => pile.value())
  lapsing = total - before.sum(pile => pile.value()) - books.promises.sum(it => it.amount)
  var lines = List<List<Int>>()
  if not books.promises.is_empty() {
    for at, pile in before { lines.push([pile.asset, pile.value(), counted[at].value()]) }
  }

  expect working.figures("Less what its collateral") == some((total, lines))
  expect working.noted("Less what its collateral") == [lapsing].filter(it => it > 0)

  expect_cut_as_worded(deal, working, owed, total)

  parts = deal.call(edit books, day, owed)
  transfer = parts.sum(part => part.amount)
  label = if transfer > 0 {
    "Delivery called"
  } else if transfer < 0 {
    "Return called"
  } else {
    "Called"
  }

  expect working.figures(label)
    == some((transfer.abs(), parts.map(it => row([before[it.at].asset, it.amount.abs(), it.due]))))

  deal.settle_due(edit books, day)
  at_once = movements(parts.filter(it => it.due == day), before, books.piles)
  expect working.figures(if transfer > 0 { "Delivered at once" } else { "Returned at once" })
    == at_once
  expect working.figures("The collateral then") == at_once.map(_ => valuation(books.piles))
}

// With time to settle, the reader also keeps a note of the parts that they've worked out so far.
fn expect_day_as_worded(deal: Deal, edit books: Books, working: Working, day: Int, name: Str) {
  owed = working.figures("{name} owes")?.0 else panic("a day has its debt")
  expect_settling_as_worded(deal, edit books, working, day)
  if deal.values_on(day) { expect_call_as_worded(deal, edit books, working, day, owed) }
  expect working.figures("Left uncovered")?.0 == books.uncovered(owed)
  expect working.noted("Left uncovered")
    == [books.piles.sum(pile => pile.worth), books.awaited(owed)].filter(it => it > 0)
}

fn expect_examples_as_worded(choices: Choices, market: Market) {
  preview = Preview(choices, market)
  for (firm, name) in [(Firm.theirs, "Oak"), (Firm.ours, "Elm")] {
    (usual, later) = read_sheet(Sheet(preview.clauses, elm_and_oak), name, market.downgrade_day)
    var books = Books { piles: usual.piles }
    for day, entry in preview.entries(firm) {
      if entry.transfer() == 0 and books.promises.is_empty() { continue }
      working = Example(preview, day, elm_and_oak).workings.first_where(it => it.firm == firm)
        else panic("a transfer has a working until it has settled")
      deal = if day < market.downgrade_day { usual } else { later }
      if deal.told.has(:same_day) {
        expect_transfer_as_worded(deal, working, day)
      } else {
        expect_day_as_worded(deal, edit books, working, day, name)
      }
    }
  }
}

test "a calculator gets every figure of each transfer, under the presets" (
  preset: Preset,
  story: Story,
) {
  expect_examples_as_worded(each(preset.choices(), with_time(preset)), story.market())
}

test "a calculator gets every figure of each transfer, under likely terms" (
  seed: Int,
  story: Story,
) {
  expect_examples_as_worded(likely_choices(seed), story.market())
}

test "a calculator gets every figure of each transfer, under extreme terms" (
  choices: Choices,
  story: Story,
) {
  expect_examples_as_worded(choices, story.market())
}
