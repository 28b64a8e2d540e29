// Reads the sheet's English into a Deal, and refuses a sentence that it doesn't know. If you reword
// a clause, make sure that what's done for it here is still what it says.
import ../rules/choices { Names }
import ../words/sheet { Sheet }
import ./deal { Deal, Pile, Way }

// The sheet has to have been written for these two firms.
pub const elm_and_oak = Names { ours: "Elm", theirs: "Oak" }

// The order of the market's prices.
pub const asset_names: List<Text> = ["Cash", "Government bonds", "Corporate bonds", "Listed shares"]
const day_names: List<Text> = ["Monday", "Tuesday", "Wednesday", "Thursday", "Friday"]

// Puts # in place of each asset, weekday, sum, percentage and time, and returns their numbers.
pub fn blank_out(sentence: Str) -> (Text, List<Int>) {
  var text: Text = sentence, figures = List<Int>(), words = List<Text>()
  for names in [asset_names, day_names] {
    for at, name in names {
      if text.contains(name) { figures.push(at) }
      text = text.replace(name, "#")
    }
  }

  for days in 1..=5 {
    phrase = days.with_noun("business day", "business days")
    if text.contains(phrase) { figures.push(days) }
    text = text.replace(phrase, "#")
  }

  for word in text.split(' ') {
    bare = word.strip_suffix(".") else word.strip_suffix(",") else word
    if (bare.strip_prefix("$") else bare.strip_suffix("%")) is some(number) {
      (units, decimals) = number.cut('.')
      digits = units.replace(",", "") + "{decimals else ""}00"[..2]
      figures.push(digits.to_int() else panic("a figure has only digits"))
      words.push("#{word[bare.size..]}")
    } else {
      words.push(word)
    }
  }

  (words.join(" "), figures)
}

fn round(edit deal: Deal, step: Int, deliveries: Way, returns: Way) {
  deal.step = step
  deal.ways = (deliveries, returns)
}

fn set_time(edit deal: Deal, asset: Int, days: Int) {
  at = deal.piles.find_where(pile => pile.asset == asset)
    else panic("only what may be given has a time")
  deal.piles[at].time = days
}

fn read_sentence(edit deal: Deal, sentence: Str, name: Str) {
  (words, figures) = blank_out(sentence)
  match words[..] {
    "Each firm gives collateral to the other, as security for what it owes." => deal.gives = true
    "Oak gives collateral to Elm, as security for what it owes. Elm gives none." =>
      deal.gives = name == "Oak"
    "The collateral needed is the whole of what is owed, from the first cent." => deal.threshold = 0
    "The threshold for Oak is #." => if name == "Oak" { deal.threshold = figures[0] }
    "The threshold for Elm is #." => if name == "Elm" { deal.threshold = figures[0] }
    "The trades and the collateral are valued every business day." => deal.valued = :each_day
    "The trades and the collateral are valued every #." => deal.valued = :on_weekday(figures[0] + 1)
    "The trades and the collateral are valued on the last business day of each month." =>
      deal.valued = :at_month_end
    "The minimum transfer is #. Nothing moves for a smaller difference." =>
      deal.minimum = figures[0]
    "Each transfer is made to the exact cent." => round(edit deal, 1, :down, :down)
    "Deliveries are rounded up, and returns are rounded down, to a multiple of #." =>
      round(edit deal, figures[0], :up, :down)
    "Deliveries and returns are both rounded down to a multiple of #." =>
      round(edit deal, figures[0], :down, :down)
    "Each transfer is rounded to the nearest multiple of #, and a half goes up. A return is rounded down if it would otherwise be more than is held." =>
      round(edit deal, figures[0], :nearest, :nearest)
    "A transfer has to reach the minimum both before and after it is rounded." =>
      deal.retests_minimum = true
    "The cap on each delivery is #. It goes by what the whole delivery counts for, and not by its market value. Returns have no cap." =>
      deal.cap = figures[0]
    "The cap applies to both firms." => deal.told.add(:cap_for_both)
    "A delivery that would be over the cap is cut down to the cap." => deal.cut_step = 1
    "A delivery that would be over the cap once it is rounded is cut down by as little as it can be, to the largest multiple of # that is within the cap." =>
      deal.cut_step = figures[0]
    "The cap is less than one such multiple, so nothing can be delivered." =>
      deal.told.add(:no_multiple)
    "A delivery that is cut still has to reach the minimum. None can under this cap, so nothing is delivered while the minimum applies." =>
      deal.told.add(:cut_minimum)
    "A delivery that is cut is then shared among the assets like any other." =>
      deal.told.add(:cut_shared)
    "A delivery that is cut settles like any other. What is cut from it does not count as being on its way." =>
      deal.told.add(:cut_settles)
    "What is cut from a delivery is not carried forward. The next valuation works out the difference afresh." =>
      deal.told.add(:afresh)
    "# may be given, and will count in full." =>
      deal.piles.push(Pile { asset: figures[0], counts_for: 10_000 })
    "# may be given at a discount of #, and will count for # of market value." => {
      expect figures[1] + figures[2] == 10_000
      deal.piles.push(Pile { asset: figures[0], counts_for: figures[2] })
    }
    "A discount is taken from all that is held of an asset, and not from each transfer. When an asset moves, its holding becomes the least, in whole cents, that counts for the new total." =>
      deal.told.add(:whole_holding)
    "Where a discount leaves a fraction of a cent, the fraction does not count." =>
      deal.told.add(:fractions)
    "A delivery is shared equally among these assets, by what they count for. A return is taken from them in proportion to what each counts for." =>
      deal.told.add(:mix)
    "If a delivery does not divide equally, the odd cents go one each to the assets named last." =>
      deal.told.add(:odd_delivery)
    "A return is worked out asset by asset, in the order above. Each gives its proportion, among itself and those after it, of what is still to be returned, less any fraction of a cent. The last gives the rest." =>
      deal.told.add(:odd_return)
    "If a firm's collateral then counts for less than is needed, it delivers the difference that day. If it counts for more, the difference is returned that day." =>
      deal.told.add(:same_day)
    "If a firm's collateral then counts for less than is needed, a delivery of the difference is called. If it counts for more, a return of the difference is called." =>
      deal.told.add(:later)
    "Each asset's part of a delivery or a return is fixed on the day of the call, as a sum that it must count for. It settles after that asset's time, valuation day or not, at the price on the day that it settles." =>
      deal.told.add(:fixed_parts)
    "# will settle on the day of the call, straight after it." => set_time(edit deal, figures[0], 0)
    "# will settle # after the call." => set_time(edit deal, figures[0], figures[1])
    "Parts that are due on a valuation day settle before the valuation." =>
      deal.told.add(:due_first)
    "At a valuation, each asset counts as it would if its parts that are on their way all settled then, oldest first. The difference and every later step of the call, including the most that can be returned, go by that in place of what is held." =>
      deal.told.add(:counted)
    "If a holding has fallen to count for less than a part that is to be returned from it, all of the holding goes back, and the rest of that part lapses." =>
      deal.told.add(:lapse)

    // The model always does what these say.
    "What a firm owes is the net sum that it would pay if all their trades ended that day." => {}
    "The collateral needed from a firm is what it owes above its threshold." => {}
    else => expect sentence == "a sentence that the model knows"
  }
}

const overriding = "If Oak is rated below investment grade, this section overrides the others from that day, for the collateral that Oak gives."

fn read_override(edit deal: Deal, sentence: Str) {
  (words, figures) = blank_out(sentence)
  match words[..] {
    "Its threshold falls to #." => {
      expect figures[0] < (deal.threshold else 0)
      deal.threshold = figures[0]
    }
    "The minimum transfer no longer applies." => deal.minimum = 0
    "What it owes and its collateral are valued every business day." => deal.valued = :each_day
    "New deliveries have to be in cash. What it has already given still counts." =>
      deal.is_cash_only = true
    "This section changes only the calls that are made from that day on. Earlier parts settle as they were called." =>
      deal.told.add(:earlier_parts)
    "A delivery that was called before that day is not a new one, so its parts settle even if they are not in cash." =>
      deal.told.add(:earlier_assets)
    "The cap on each delivery still applies." => deal.told.add(:cap_stays)
    else => expect sentence == "a sentence that the model knows"
  }
}

// Returns a firm's deal before the downgrade, and after it.
pub fn read_sheet(sheet: Sheet, name: Str, downgrade_day: Int) -> (Deal, Deal) {
  var usual = Deal {}, overrides = List<Text>()
  for section in sheet.sections {
    sentences = section.lines.map(line => line.text)
    expect Set.of(sentences).size == sentences.size
    if sentences[0] == overriding {
      overrides.extend(sentences[1..])
    } else {
      for sentence in sentences { read_sentence(edit usual, sentence, name) }
    }
  }

  if name == "Elm" and usual.gives and usual.cap is not none {
    expect usual.told.has(:cap_for_both)
  }

  var later = copy usual
  if name == "Oak" {
    if not overrides.is_empty() { later.overridden_from = downgrade_day }
    for sentence in overrides { read_override(edit later, sentence) }
  }

  (usual, later)
}
