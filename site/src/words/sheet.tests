import ../helpers { likely_choices }
import ../rules/choices { Choices, Switch }
import ../rules/clauses { clauses_for }
import ../rules/presets { Preset, all_switches }
import ../rules/terms { Terms }

fn text_for(choices: Choices) -> Text {
  Sheet(clauses_for(choices.terms()), Names { ours: "Elm", theirs: "Oak" }).plain_text()
}

// The words by which a reader would know that an option is being spoken of.
fn telltales(switch: Switch) -> List<Text> {
  match switch {
    :two_way => ["each firm", "both firms", "threshold for elm"]
    :thresholds => ["threshold"]
    :minimum => ["minimum"]
    :rounding => ["round", "multiple"]
    :accept(asset) => [asset.noun]
    :downgrade => ["downgrade", "investment grade"]
    :tighten(:lower_threshold) => ["falls to"]
    :tighten(:no_minimum) => ["no longer"]
    :tighten(:daily_valuation) => ["every business day"]
    :tighten(:cash_only) => ["in cash"]
    :settling => ["settle", "on their way", "on its way", "lapse", "called", "business days"]
    :cap => ["cap", "cut", "afresh"]
  }
}

test "with any mix of switches, no word of the sheet speaks of one that's off" {
  set_time_limit(120s)
  switches = all_switches()
  for mix in 0..1 << switches.size {
    var choices = Choices { ..Preset.balanced.choices(), switched_on: Set.of(switches) }
    for at, switch in switches { choices.set(switch, (mix >> at) & 1 == 0) }

    text = text_for(choices).lower_ascii()
    for switch in switches {
      for word in telltales(switch) {
        if not choices.is_on(switch) { expect not text.contains(word) }
        if mix == 0 { expect text.contains(word) }
      }
    }
  }
}

test "nor does any word on a cap that stops every delivery" {
  var choices = Choices { ..Preset.balanced.choices(), cap: each(1, 20_000_000) }
  choices.set(:cap, true)
  for switch in [Switch.minimum, Switch.rounding] { choices.set(switch, each(true, false)) }

  text = text_for(choices).lower_ascii()
  for switch in all_switches().filter(it => not choices.is_on(it)) {
    expect not telltales(switch).any(word => text.contains(word))
  }
}

test "under any choices, each section comes once, in reading order" (choices: Choices, seed: Int) {
  for chosen in [choices, likely_choices(seed)] {
    topics = Sheet(clauses_for(chosen.terms()), Names {}).sections.map(section => section.topic)
    expect topics == Topic.all.filter(topic => topics.has(topic))
  }
}

test "the barest terms still make a whole sheet" {
  choices = Choices { ..Preset.relaxed.choices(), switched_on: Set.of([Switch.accept(:cash)]) }
  expect text_for(choices) == """
    Collateral term sheet
    Between Elm and Oak

    1. Who gives collateral, and how much
    1.1 Oak gives collateral to Elm, as security for what it owes. Elm gives none.
    1.2 What a firm owes is the net sum that it would pay if all their trades ended that day.
    1.3 The collateral needed is the whole of what is owed, from the first cent.

    2. When it moves
    2.1 The trades and the collateral are valued on the last business day of each month.
    2.2 If a firm's collateral then counts for less than is needed, it delivers the difference that day. If it counts for more, the difference is returned that day.
    2.3 Each transfer is made to the exact cent.

    3. What can be given
    3.1 Cash may be given, and will count in full.

    This is a draft for discussion. It is not a contract, or legal advice.

    """
}

test "with time to settle, the sheet promises no transfer that day, and spares earlier parts" {
  var choices = Preset.balanced.choices()
  choices.set(:tighten(:cash_only), true)
  terms = Terms { ..choices.terms(), times: [0, 1, 2, 2] }
  text = Sheet(clauses_for(terms), Names { ours: "Elm", theirs: "Oak" }).plain_text()
  expect text.contains(
    "2.2 If a firm's collateral then counts for less than is needed, a delivery of the difference is called. If it counts for more, a return of the difference is called.\n"
  )
  expect text.cut_text("The last gives the rest.\n\n").1 == """
    4. Time to settle
    4.1 Each asset's part of a delivery or a return is fixed on the day of the call, as a sum that it must count for. It settles after that asset's time, valuation day or not, at the price on the day that it settles.
    4.2 Cash will settle on the day of the call, straight after it.
    4.3 Government bonds will settle 1 business day after the call.
    4.4 Corporate bonds will settle 2 business days after the call.
    4.5 Parts that are due on a valuation day settle before the valuation.
    4.6 At a valuation, each asset counts as it would if its parts that are on their way all settled then, oldest first. The difference and every later step of the call, including the most that can be returned, go by that in place of what is held.
    4.7 If a holding has fallen to count for less than a part that is to be returned from it, all of the holding goes back, and the rest of that part lapses.

    5. After a credit downgrade
    5.1 If Oak is rated below investment grade, this section overrides the others from that day, for the collateral that Oak gives.
    5.2 Its threshold falls to $500,000.
    5.3 What it owes and its collateral are valued every business day.
    5.4 New deliveries have to be in cash. What it has already given still counts.
    5.5 This section changes only the calls that are made from that day on. Earlier parts settle as they were called.
    5.6 A delivery that was called before that day is not a new one, so its parts settle even if they are not in cash.

    This is a draft for discussion. It is not a contract, or legal advice.

    """
}

fn lines_on_the_cap(choices: Choices) -> List<Text> {
  text_for(choices)
    .lines()
    .filter(line => line.contains("cap") or line.contains("cut"))
    .map(line => "{line}")
}

test "the sheet states the cap and each of its rules" {
  var choices = Preset.balanced.choices()
  for switch in [Switch.cap, Switch.settling] { choices.set(switch, true) }
  expect lines_on_the_cap(choices) == [
    "2.6 The cap on each delivery is $1,000,000. It goes by what the whole delivery counts for, and not by its market value. Returns have no cap.",
    "2.7 The cap applies to both firms.",
    "2.8 A delivery that would be over the cap once it is rounded is cut down by as little as it can be, to the largest multiple of $50,000 that is within the cap.",
    "2.9 A delivery that is cut is then shared among the assets like any other.",
    "2.10 A delivery that is cut settles like any other. What is cut from it does not count as being on its way.",
    "2.11 What is cut from a delivery is not carried forward. The next valuation works out the difference afresh.",
    "5.5 The cap on each delivery still applies.",
  ]

  choices.switched_on = Set.of([Switch.accept(:cash), Switch.cap])
  expect lines_on_the_cap(choices)[1..] == [
    "2.5 A delivery that would be over the cap is cut down to the cap.",
    "2.6 What is cut from a delivery is not carried forward. The next valuation works out the difference afresh.",
  ]
}

test "the sheet warns of a cap that leaves no delivery, and of no other" {
  var choices = Choices { ..Preset.balanced.choices(), minimum: 26_000_000 }
  choices.set(:cap, true)
  for (cap, warning) in [
    (4_999_999, "multiple"), (5_000_000, "minimum"), (29_999_999, "minimum"), (30_000_000, ""),
  ] {
    text = text_for(Choices { ..choices, cap })
    expect text.contains("so nothing can be delivered.") == (warning == "multiple")
    expect text.contains("so nothing is delivered while the minimum applies.")
      == (warning == "minimum")
  }
}

test "different clauses never read the same" (first: Clause, second: Clause) {
  expect (wording(first, Names {}) == wording(second, Names {})) == (first == second)
}
