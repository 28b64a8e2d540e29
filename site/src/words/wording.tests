// A plain model of someone who is given only the sheet's English and the market, and works the year
// out by hand. It shares none of the rules' code, and has to get the replay's figures and the
// worked example's to the cent. Wherever a cent turns on a rule, the sheet has to have given that
// rule. If you reword a clause, make sure that what the model does for it is still what it says.
import time
import ../helpers { likely_choices }
import ../rules/choices { Choices, Names }
import ../rules/market { Market, Story }
import ../rules/presets { Preset }
import ../rules/preview { Preview }
import ../rules/terms { Firm }
import ./example { Example, Working }
import ./sheet { Sheet }

// The order of the market's prices.
const asset_names: List<Text> = ["Cash", "Government bonds", "Corporate bonds", "Listed shares"]
const day_names: List<Text> = ["Monday", "Tuesday", "Wednesday", "Thursday", "Friday"]

type Valued = unsaid | each_day | on_weekday(Int) | at_month_end
type Way = unsaid | up | down | nearest

// `counts_for` is in hundredths of a percent.
data Pile { asset: Int, counts_for: Int, worth: Int = 0 }

// What the sheet asks of one firm.
data Deal {
  gives: Bool = false,
  threshold: Int? = none,
  valued: Valued = :unsaid,
  minimum: Int = 0,
  retests_minimum: Bool = false,
  step: Int = 1,
  ways: (Way, Way) = (:unsaid, :unsaid),  // For deliveries, and for returns.
  piles: List<Pile> = [],
  is_cash_only: Bool = false,
  told: Set<Rule> = Set(),
}

type Rule = whole_holding | fractions | mix | odd_delivery | odd_return

// Puts # in place of each asset, weekday, sum and percentage, and returns their numbers.
fn blank_out(sentence: Str) -> (Text, List<Int>) {
  var text: Text = sentence, figures = List<Int>(), words = List<Text>()
  for names in [asset_names, day_names] {
    for at, name in names {
      if text.contains(name) { figures.push(at) }
      text = text.replace(name, "#")
    }
  }

  for word in text.split(' ') {
    bare = word.strip_suffix(".") else word.strip_suffix(",") else word
    if (bare.strip_prefix("$") else bare.strip_suffix("%")) is some(number) {
      (units, decimals) = number.cut('.')
      digits = units.replace(",", "") + "{decimals else ""}00"[..2]
      figures.push(digits.to_int() else panic("a figure has only digits"))
      words.push("#{word[bare.size..]}")
    } else {
      words.push(word)
    }
  }

  (words.join(" "), figures)
}

fn Deal.round(edit self, step: Int, deliveries: Way, returns: Way) {
  @step = step
  @ways = (deliveries, returns)
}

fn Deal.read(edit self, sentence: Str, name: Str) {
  (words, figures) = blank_out(sentence)
  match words[..] {
    "Each firm gives collateral to the other, as security for what it owes." => @gives = true
    "Oak gives collateral to Elm, as security for what it owes. Elm gives none." =>
      @gives = name == "Oak"
    "The collateral needed is the whole of what is owed, from the first cent." => @threshold = 0
    "The threshold for Oak is #." => if name == "Oak" { @threshold = figures[0] }
    "The threshold for Elm is #." => if name == "Elm" { @threshold = figures[0] }
    "The trades and the collateral are valued every business day." => @valued = :each_day
    "The trades and the collateral are valued every #." => @valued = :on_weekday(figures[0] + 1)
    "The trades and the collateral are valued on the last business day of each month." =>
      @valued = :at_month_end
    "The minimum transfer is #. Nothing moves for a smaller difference." => @minimum = figures[0]
    "Each transfer is made to the exact cent." => @round(1, :down, :down)
    "Deliveries are rounded up, and returns are rounded down, to a multiple of #." =>
      @round(figures[0], :up, :down)
    "Deliveries and returns are both rounded down to a multiple of #." =>
      @round(figures[0], :down, :down)
    "Each transfer is rounded to the nearest multiple of #, and a half goes up. A return is rounded down if it would otherwise be more than is held." =>
      @round(figures[0], :nearest, :nearest)
    "A transfer has to reach the minimum both before and after it is rounded." =>
      @retests_minimum = true
    "# may be given, and will count in full." =>
      @piles.push(Pile { asset: figures[0], counts_for: 10_000 })
    "# may be given at a discount of #, and will count for # of market value." => {
      expect figures[1] + figures[2] == 10_000
      @piles.push(Pile { asset: figures[0], counts_for: figures[2] })
    }
    "A discount is taken from all that is held of an asset, and not from each transfer. When an asset moves, its holding becomes the least, in whole cents, that counts for the new total." =>
      @told.add(:whole_holding)
    "Where a discount leaves a fraction of a cent, the fraction does not count." =>
      @told.add(:fractions)
    "A delivery is shared equally among these assets, by what they count for. A return is taken from them in proportion to what each counts for." =>
      @told.add(:mix)
    "If a delivery does not divide equally, the odd cents go one each to the assets named last." =>
      @told.add(:odd_delivery)
    "A return is worked out asset by asset, in the order above. Each gives its proportion, among itself and those after it, of what is still to be returned, less any fraction of a cent. The last gives the rest." =>
      @told.add(:odd_return)

    // The model always does what these say.
    "What a firm owes is the net sum that it would pay if all their trades ended that day." => {}
    "The collateral needed from a firm is what it owes above its threshold." => {}
    "If a firm's collateral then counts for less than is needed, it delivers the difference that day. If it counts for more, the difference is returned that day." => {}
    else => expect sentence == "a sentence that the model knows"
  }
}

const overriding = "If Oak is rated below investment grade, this section overrides the others from that day, for the collateral that Oak gives."

fn Deal.read_override(edit self, sentence: Str) {
  (words, figures) = blank_out(sentence)
  match words[..] {
    "Its threshold falls to #." => {
      expect figures[0] < (@threshold else 0)
      @threshold = figures[0]
    }
    "The minimum transfer no longer applies." => @minimum = 0
    "What it owes and its collateral are valued every business day." => @valued = :each_day
    "New deliveries have to be in cash. What it has already given still counts." =>
      @is_cash_only = true
    else => expect sentence == "a sentence that the model knows"
  }
}

// Returns a firm's deal before the downgrade, and after it.
fn read_sheet(sheet: Sheet, name: Str) -> (Deal, Deal) {
  var usual = Deal {}, overrides = List<Text>()
  for section in sheet.sections {
    sentences = section.lines.map(line => line.text)
    expect Set.of(sentences).size == sentences.size
    if sentences[0] == overriding {
      overrides.extend(sentences[1..])
    } else {
      for sentence in sentences { usual.read(sentence, name) }
    }
  }

  var later = copy usual
  if name == "Oak" {
    for sentence in overrides { later.read_override(sentence) }
  }

  (usual, later)
}

fn Pile.value(self) -> Int { @worth * @counts_for / 10_000 }

fn Deal.transfer(self, owed: Int, held: Int) -> Int {
  gap = max(0, owed - (@threshold else panic("the sheet gives no threshold"))) - held
  (lower, upper) = (gap.abs() / @step * @step, gap.abs().ceil_div(@step) * @step)
  size = match if gap > 0 { @ways.0 } else { @ways.1 } {
    :unsaid => panic("the sheet doesn't say how to round")
    :up => upper
    :down => lower
    :nearest if gap < 0 and upper > held => lower
    :nearest => if gap.abs() - lower < upper - gap.abs() { lower } else { upper }
  }

  if gap.abs() < @minimum or (@retests_minimum and size < @minimum) { return 0 }
  if gap > 0 { size } else { -size }
}

fn Deal.delivery_parts(self, piles: [Pile], amount: Int) -> List<Int> {
  if @is_cash_only {
    return piles.map(pile => if pile.asset == 0 { amount } else { 0 })
  }

  odd_cents = amount % piles.size
  if odd_cents > 0 { expect @told.has(:odd_delivery) }
  var parts = List.filled(piles.size, amount / piles.size)
  for from_end in 1..=odd_cents { parts[piles.size - from_end] += 1 }
  parts
}

fn Deal.return_parts(self, piles: [Pile], amount: Int) -> List<Int> {
  var parts = List<Int>()
  for at in 0..piles.size - 1 {
    product = i128(amount - parts.sum()) * piles[at].value()
    among = piles[at..].sum(pile => pile.value())
    if product > 0 and product % among > 0 { expect @told.has(:odd_return) }
    parts.push(if product == 0 { 0 } else { Int(product / among) })
  }

  parts + [amount - parts.sum()]
}

fn Deal.share_out(self, edit piles: List<Pile>, transfer: Int) {
  if piles.size > 1 { expect @told.has(:mix) }
  parts = if transfer < 0 {
    @return_parts(piles, -transfer).map(part => -part)
  } else {
    @delivery_parts(piles, transfer)
  }

  for at, part in parts {
    if part == 0 { continue }
    edit pile = piles[at]
    if pile.counts_for < 10_000 { expect @told.has(:whole_holding) and @told.has(:fractions) }
    pile.worth = ((pile.value() + part) * 10_000).ceil_div(pile.counts_for)
  }
}

fn Valued.falls_on(self, dates: [time.Date], day: Int) -> Bool {
  match self {
    :unsaid => panic("the sheet gives no valuation days")
    :each_day => true
    :on_weekday(weekday) => dates[day].weekday() == weekday
    :at_month_end => dates.get(day + 1)?.month != dates[day].month
  }
}

const elm_and_oak = Names { ours: "Elm", theirs: "Oak" }

fn expect_year_as_worded(choices: Choices, market: Market, firm: Firm) {
  preview = Preview(choices, market)
  (name, sign) = if firm == :theirs { ("Oak", 1) } else { ("Elm", -1) }
  (usual, later) = read_sheet(Sheet(preview.clauses, elm_and_oak), name)
  first = time.Date { year: 2027, month: 1, day: 4 }
  dates =
    first.through(time.Date { year: 2027, month: 12, day: 31 }).filter(it => it.weekday() <= 5)

  var piles = copy usual.piles
  for day, quote in market.quotes {
    for edit pile in piles {
      pile.worth =
        pile.worth * quote.prices[pile.asset] / market.quotes[max(0, day - 1)].prices[pile.asset]
    }

    deal = if day < market.downgrade_day { usual } else { later }
    owed = max(0, sign * quote.exposure)
    var transfer = 0
    if deal.gives and deal.valued.falls_on(dates, day) {
      transfer = deal.transfer(owed, piles.sum(pile => pile.value()))
      deal.share_out(edit piles, transfer)
    }

    entry = preview.entries(firm)[day]
    expect (day, entry.transfer()) == (day, transfer)
    expect entry.after.map(it => (Int(it.holding.asset), Int(it.holding.worth)))
      == piles.map(pile => (pile.asset, pile.worth))
    expect entry.uncovered() == max(0, owed - piles.sum(pile => pile.worth))
  }
}

test "the year goes as the sheet's English says, under likely terms" (seed: Int, story: Story) {
  for firm in Firm.all {
    expect_year_as_worded(likely_choices(seed), story.market(), firm)
  }
}

test "the year goes as the sheet's English says, under extreme terms" (
  choices: Choices,
  story: Story,
) {
  for firm in Firm.all { expect_year_as_worded(choices, story.market(), firm) }
}

// A step's own sum, and then the numbers in each of its lines.
fn Working.figures(self, label: Str) -> (Int, List<List<Int>>)? {
  step = try @steps.first_where(it => it.label.starts_with(label))
  lines = step.columns?.lines else []
  (step.cents, lines.map(line => blank_out("{line.label} {line.note} {line.cells.join(" ")}").1))
}

fn Pile.figures(self) -> List<Int> {
  if @counts_for == 10_000 { return [@asset, @worth, @worth] }
  [@asset, 10_000 - @counts_for, @worth, @value()]
}

fn valuation(piles: [Pile]) -> (Int, List<List<Int>>) {
  (piles.sum(pile => pile.value()), piles.map(pile => pile.figures()))
}

// Takes what's owed and the market values held from the example, and works out all the rest.
fn expect_transfer_as_worded(deal: Deal, working: Working) {
  opening = working.figures("Less what its collateral") else panic("a call has its holdings")
  before = deal.piles.map(pile => {
    line = opening.1.first_where(it => it[0] == pile.asset)
    Pile { ..pile, worth: line.map(it => it[it.size - 2]) else 0 }
  })

  expect opening == valuation(before.filter(pile => pile.worth > 0))
  transfer = deal.transfer(working.steps[0].cents, opening.0)
  var after = copy before, parts = List<List<Int>>()
  deal.share_out(edit after, transfer)
  for at, now in after {
    was = before[at]
    if now == was { continue }
    parts.push([now.asset, (now.worth - was.worth).abs(), (now.value() - was.value()).abs()])
    if now.counts_for < 10_000 {
      for held in [was, now] { parts.push([held.worth, held.value()]) }
    }
  }

  expect working.figures(if transfer > 0 { "Delivered" } else { "Returned" })
    == some((transfer.abs(), parts))
  expect working.figures("Its collateral then") == some(valuation(after))
}

fn expect_examples_as_worded(choices: Choices, market: Market) {
  preview = Preview(choices, market)
  for (firm, name) in [(Firm.theirs, "Oak"), (Firm.ours, "Elm")] {
    (usual, later) = read_sheet(Sheet(preview.clauses, elm_and_oak), name)
    for day, entry in preview.entries(firm) {
      if entry.transfer() == 0 { continue }
      working = Example(preview, day, elm_and_oak).workings.first_where(it => it.firm == firm)
        else panic("a transfer has a working")
      expect_transfer_as_worded(if day < market.downgrade_day { usual } else { later }, working)
    }
  }
}

test "a calculator gets every figure of each transfer, under the presets" (
  preset: Preset,
  story: Story,
) {
  expect_examples_as_worded(preset.choices(), story.market())
}

test "a calculator gets every figure of each transfer, under likely terms" (
  seed: Int,
  story: Story,
) {
  expect_examples_as_worded(likely_choices(seed), story.market())
}

test "a calculator gets every figure of each transfer, under extreme terms" (
  choices: Choices,
  story: Story,
) {
  expect_examples_as_worded(choices, story.market())
}
