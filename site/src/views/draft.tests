import test_tabs { css, open_tab }
import ../helpers { enter, link_to, taken_away, with_time }
import ../rules/choices { Choices, Names }
import ../rules/presets { Preset }

with test_tabs

test "the first visit has the whole sheet for the balanced terms" {
  tab = open_tab("/")
  expect tab.texts(css(".parties")) == ["Between Alder Capital and Birch Trading"]
  expect tab.texts(css(".paper li p")) == [
    "Each firm gives collateral to the other, as security for what it owes.",
    "What a firm owes is the net sum that it would pay if all their trades ended that day.",
    "The collateral needed from a firm is what it owes above its threshold.",
    "The threshold for Birch Trading is $3,000,000.",
    "The threshold for Alder Capital is $2,000,000.",
    "The trades and the collateral are valued every Wednesday.",
    "If a firm's collateral then counts for less than is needed, it delivers the difference that day. If it counts for more, the difference is returned that day.",
    "The minimum transfer is $250,000. Nothing moves for a smaller difference.",
    "Deliveries are rounded up, and returns are rounded down, to a multiple of $50,000.",
    "A transfer has to reach the minimum both before and after it is rounded.",
    "Cash may be given, and will count in full.",
    "Government bonds may be given at a discount of 2%, and will count for 98% of market value.",
    "Corporate bonds may be given at a discount of 8%, and will count for 92% of market value.",
    "A discount is taken from all that is held of an asset, and not from each transfer. When an asset moves, its holding becomes the least, in whole cents, that counts for the new total.",
    "Where a discount leaves a fraction of a cent, the fraction does not count.",
    "A delivery is shared equally among these assets, by what they count for. A return is taken from them in proportion to what each counts for.",
    "If a delivery does not divide equally, the odd cents go one each to the assets named last.",
    "A return is worked out asset by asset, in the order above. Each gives its proportion, among itself and those after it, of what is still to be returned, less any fraction of a cent. The last gives the rest.",
    "If Birch Trading is rated below investment grade, this section overrides the others from that day, for the collateral that Birch Trading gives.",
    "Its threshold falls to $500,000.",
    "What it owes and its collateral are valued every business day.",
  ]
}

test "the clauses on the cap and on earlier parts are numbered in their own sections" {
  tab = open_tab("/")
  for label in [
    "Allow time to settle",
    "Cap each delivery",
    "No minimum transfer",
    "Deliver only cash",
  ] {
    tab.click(label)
  }

  enter(tab, "Cap amount", "200k")

  clauses = tab.texts(css(".paper li"))
  expect tab.count(css(".paper h3")) == 5
  expect [1, 2, 3, 4, 5].map(section => clauses.count(it => it.starts_with("{section}.")))
    == [5, 12, 8, 7, 8]
  for start in [
    "2.6 The cap on each delivery is $200,000.",
    "2.9 A delivery that is cut still has to reach the minimum.",
    "5.6 This section changes only the calls",
    "5.7 A delivery that was called before that day",
  ] {
    expect clauses.any(it => it.starts_with(start))
  }

  expect clauses.last() == "5.8 The cap on each delivery still applies."
}

test "a copy and a download have the sheet that's showing, and the chosen day's example" {
  tab = open_tab("/")
  tab.type("Day", "17")
  tab.type("Minimum amount", "300k")

  (text, downloaded) = taken_away(tab)
  expect downloaded == text
  expect text.contains("2.3 The minimum transfer is $300,000.")
  for clause in tab.texts(css(".paper li p")) { expect text.contains(clause) }
  expect text.contains("Wednesday 27 January 2027\n\nBirch Trading delivers $600,000.\n")
  expect text.contains("- Left uncovered: $2,935,408.94\n")
}

// The page and the copy space their words differently, and only the copy has dashes and colons.
fn bare(text: Str) -> Text {
  text.replace(" ", "").replace("\n", "").replace("-", "").replace(":", "")
}

test "the page and the copy have the same words, and none of them are the pinned terms'" {
  tab = open_tab("/")
  tab.click("Pin to compare")
  names = Names { ours: "Elm", theirs: "Oak" }
  left_over = Choices { ..Preset.balanced.choices(), names }
  both_called = Choices { ..Preset.strict.choices(), names, schedule: :monthly }
  waiting = Choices { ..with_time(:balanced), names }
  for (choices, day, workings, asides) in [
    (left_over, 82, 1, 1),
    (both_called, 84, 2, 0),
    (waiting, 150, 1, 1),
  ] {
    tab.visit(link_to(choices))
    tab.type("Day", "{day}")
    tab.click("Copy the text")
    expect tab.count(css(".outcome")) == workings and tab.count(css(".aside")) == asides

    copied = tab.copied() else panic("the text was copied")
    sheet = tab.texts(css(".paper > :not(.stamp)")).join("")
    example = tab.texts(css(".example > :not(.screen-only)")).join("")
    expect bare(copied) == bare("{sheet} Worked example, from a made-up year {example}")
    expect not copied.contains("Alder") and not copied.contains("Birch")
  }
}
