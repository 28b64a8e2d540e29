// The figures in these tests come from the owner's cases.
import ../helpers { expect_in_order, likely_choices, with_time }
import ../rules/calendar { date_of, days_in_year }
import ../rules/choices { Choices, Names }
import ../rules/market { Story }
import ../rules/preview { Preview }
import ./example { Example }

// The example for a date in 2027, as it's copied, but with single spaces.
fn told(choices: Choices, story: Story, date: Str) -> List<Text> {
  day = List.filled_by(days_in_year, at => "{date_of(at)}").find("2027-{date}")
    else panic("it's a business day")
  example = Example(Preview(choices, story.market()), day, Names { ours: "Alder", theirs: "Birch" })
  example.plain_text().lines().map(line => line.words().list().join(" "))
}

test "in a shock, yesterday's call settles, and all that's uncovered is on its way" {
  expect_in_order(told(with_time(:strict), :shock, "10-06"), [
    "Collateral that was called earlier settles today. Birch is called for $2,130,000, due on 7 October.",
    "Cash called 5 Oct $870,000.00 $870,000.00",
    "Government bonds called 5 Oct $887,755.11 $870,000.00",
    "- Left uncovered: $2,010,755.96",
    "$2,010,755.96 of what is uncovered is on its way.",
  ])
}

test "a call's parts settle on their own days, though those aren't valuation days" {
  balanced = with_time(:balanced)
  expect_in_order(told(balanced, :storm, "01-27"), [
    "Birch is called for $600,000, due by 29 January.",
    "- Delivery called: $600,000.00",
    "Cash 28 Jan $200,000.00",
    "Government bonds 28 Jan $200,000.00",
    "Corporate bonds 29 Jan $200,000.00",
    "- Left uncovered: $3,556,881.89",
    "$600,000.00 of what is uncovered is on its way.",
  ])

  expect_in_order(told(balanced, :storm, "01-28"), [
    "Collateral that was called earlier settles today. No call is made for Birch, since valuations are every Wednesday.",
    "Cash called 27 Jan $200,000.00 $200,000.00",
    "Government bonds called 27 Jan $204,081.64 $200,000.00",
    "Corporate bonds delivery called 27 Jan 29 Jan $200,000.00",
    "- Left uncovered: $3,189,081.38",
  ])

  expect told(balanced, :storm, "01-29")
    .has("Corporate bonds called 27 Jan $217,391.31 $200,000.00")
}

test "a day goes from what settles to what's held, what's on its way, the call and what's uncovered" {
  expect_in_order(told(with_time(:balanced), :storm, "08-02"), [
    "Cash called 30 Jul $1,066,666.66 $1,066,666.66",
    "Government bonds called 30 Jul $1,088,435.38 $1,066,666.67",
    "- The collateral held counts for: $5,930,795.20",
    "Corporate bonds delivery called 30 Jul 3 Aug $1,066,666.67",
    "- Collateral needed: $7,509,211.30",
    "- Less what its collateral counts for, with what is on its way: $6,997,461.87",
    "- Delivery called: $550,000.00",
    "- Left uncovered: $1,922,744.10",
    "$1,616,666.67 of what is uncovered is on its way.",
  ])
}

test "the year's last call is still on its way at year's end" {
  expect_in_order(told(with_time(:balanced), :storm, "12-31"), [
    "Collateral that was called earlier settles today. A return of $350,000 to Birch is called, due by 4 January 2028.",
    "The collateral held would sell for $3,669,322.96.",
  ])
}

test "what lapses is pointed out" {
  expect_in_order(told(with_time(:balanced), :shock, "04-14"), [
    "- Return called: $500,000.00",
    "Corporate bonds 16 Apr $165,635.68",
  ])

  expect_in_order(told(with_time(:balanced), :shock, "04-16"), [
    "Corporate bonds called 14 Apr $179,883.07 $165,492.42",
    "held before $179,883.07 $165,492.42",
    "held after $0.00 $0.00",
    "- Lapses: $143.26",
    "Corporate bonds $165,635.68 $143.26",
    "The collateral held would sell for $291.66.",
  ])
}

test "parts on their way are counted oldest first, less what would lapse" {
  var choices = with_time(:strict)
  choices.set(:rounding, false)
  choices.times[1] = 3
  expect_in_order(told(choices, :shock, "06-21"), [
    "Cash $158,418.50 $158,418.50",
    "Government bonds return called 17 Jun 22 Jun −$106,042.91",
    "Government bonds delivery called 18 Jun 23 Jun $158,418.50",
    "- Collateral needed: $136,308.69",
    "Cash $158,418.50 $158,418.50",
    "Government bonds $105,635.65 $158,418.50",
    "If the parts all settled now, oldest first, $407.26 of what is to be returned would lapse.",
    "- Return called: $180,528.31",
    "Cash 22 Jun $90,264.15",
    "Government bonds 24 Jun $90,264.16",
  ])
}

test "bonds that were called before a downgrade still settle, and cash with no time follows at once" {
  var choices = with_time(:balanced)
  choices.set(:tighten(:cash_only), true)
  choices.times[0] = 0
  expect_in_order(told(choices, :storm, "07-30"), [
    "Collateral that was called earlier settles today. Birch delivers $3,200,000.",
    "Corporate bonds called 28 Jul $416,666.68 $383,333.34",
    "- Delivered at once: $3,200,000.00",
    "Cash $3,200,000.00 $3,200,000.00",
    "- Left uncovered: $335,226.08",
    "None of what is uncovered is on its way.",
  ])
}

test "a day on which something settles never says that nothing moves" (seed: Int, story: Story) {
  preview = Preview(likely_choices(seed), story.market())
  for day in 0..days_in_year {
    has_arrival = [preview.entries(:ours)[day], preview.entries(:theirs)[day]].any(
      entry => entry.before != entry.opening
    )
    if not has_arrival { continue }
    example = Example(preview, day, Names {})
    said = (example.workings.map(working => working.outcome) + example.asides).join(" ")
    expect said.contains("settles today") and not said.contains("Nothing moves")
  }
}
