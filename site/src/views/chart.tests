import test_tabs { BrowserTab, css, open_tab }
import ../helpers { corners, enter, likely_choices, link_to, with_time }
import ../rules/choices { Choices }
import ../rules/market { Story }
import ../rules/presets { Preset }
import ../rules/preview { Preview }
import ../rules/replay { Entry }

with test_tabs

test "each year draws its own debt, and shades what the collateral doesn't reach" {
  tab = open_tab("/")
  for story in Story.all {
    tab.click(story.label)
    debt = corners(tab, ".debt")
    expect debt.map(corner => corner.1)
      == story.market().quotes.map(quote => quote.exposure / 100_000)

    for (firm, sign) in [("theirs", 1), ("ours", -1)] {
      cover = corners(tab, "[data-firm={firm}] .cover")
      shade = corners(tab, "[data-firm={firm}] .uncovered")
      for day in 0..260 {
        owed = max(0, sign * debt[day].1)
        expect shade[day] == (day, sign * owed)
        expect shade[519 - day] == (day, sign * min(owed, sign * cover[day].1))
      }
    }
  }
}

test "the labels line up with the drawing" {
  tab = open_tab("/")
  expect tab.texts(css(".levels .tick")) == ["$15m", "$10m", "$5m", "$0", "$5m"]
  expect tab.attribute(css(".levels svg"), "viewBox") == "0 -15000 259 20000"
  expect tab.attribute(css(".levels .zero"), "style") == "top: 75%;"
  expect tab.texts(css(".owes[data-firm=theirs]")) == ["Birch Trading owes"]
  expect tab.count(css(".months span")) == 12 and tab.is_visible("Downgraded 30 Jul")
}

test "each month and each key of the legend has its own name" {
  tab = open_tab("/")
  tab.click("Pin to compare")
  expect tab.texts(css(".months span")).join(" ")
    == "Jan Feb Mar Apr May Jun Jul Aug Sep Oct Nov Dec"
  expect tab.texts(css(".legend li"))
    == ["Owed", "Collateral at market value", "Uncovered", "Threshold", "Pinned collateral"]
  for at, shape in ["debt", "cover", "uncovered", "threshold", "pinned"] {
    expect tab.count(css(".legend li:nth-child({at + 1}) .key-{shape}")) == 1
  }
}

test "the cursor stands on the chosen day" {
  tab = open_tab("/")
  expect tab.attribute(css(".cursor"), "style") == tab.attribute(css(".downgrade"), "style")
  tab.type("Day", "259")
  expect tab.attribute(css(".cursor"), "style") == "left: 100%;"
}

test "deliveries point up and returns down, on the scale that's labeled" {
  tab = open_tab("/")
  expect corners(tab, "[data-firm=ours] .deliveries") == [(82, 1600), (87, 850)]
  expect corners(tab, "[data-firm=ours] .returns") == [(92, -1500), (97, -950)]
  expect tab.texts(css(".way.up")) == ["Delivered $4m", "Delivered $4m"]
  expect tab.texts(css(".way.down")) == ["Returned $4m", "Returned $4m"]
  expect tab.count(css(".calls svg[viewBox='0 -4000 259 8000']")) == 2
}

test "each firm's calls have a named row of their own, under the same days as the chart" {
  tab = open_tab("/")
  tab.resize(each(1280, 390), 800)
  tab.type("Threshold for Birch Trading", "20m")
  tab.click("Tighten its terms")
  expect tab.texts(css(".calls [data-firm=theirs] b")) == ["Calls on Birch Trading"]
  expect tab.texts(css(".calls [data-firm=ours] b")) == ["Calls on Alder Capital"]
  for (firm, days) in [("theirs", List<Int>()), ("ours", [82, 87, 92, 97])] {
    marks = ["deliveries", "returns"].flat_map(way => corners(tab, "[data-firm={firm}] .{way}"))
    expect marks.map(mark => mark.0) == days
  }

  levels = tab.bounding_box(css(".levels svg"))
  for row in tab.bounding_boxes(css(".calls svg")) {
    expect (row.x, row.width) == (levels.x, levels.width)
  }
}

test "a threshold beyond the axis is noted at that edge, and the scale stays" {
  tab = open_tab("/")
  expect tab.count(css(".off-scale")) == 0
  enter(tab, "Threshold for Birch Trading", "20m")
  expect tab.texts(css(".off-scale")) == ["↑ Threshold $20m, then $500k"]
  tab.type("Threshold for Alder Capital", "5,000,000.01")
  tab.click("Tighten its terms")
  expect tab.texts(css(".off-scale")) == ["↑ Threshold $20m", "↓ Threshold $5,000,000.01"]
  expect tab.texts(css(".levels .tick")) == ["$15m", "$10m", "$5m", "$0", "$5m"]

  levels = tab.bounding_box(css(".levels svg"))
  [upper, lower] = tab.bounding_boxes(css(".off-scale")) else panic("there are two notes")
  expect (upper.y - levels.y).abs() < 4.0
  expect (lower.y + lower.height - levels.y - levels.height).abs() < 4.0

  tab.click("Both firms give collateral")
  expect tab.texts(css(".off-scale")) == ["↑ Threshold $20m"]
  tab.click("Allow a threshold")
  expect tab.count(css(".off-scale")) == 0
}

test "a threshold at the axis's end is drawn, and one that stays beyond it is noted all year" {
  tab = open_tab("/")
  enter(tab, "Threshold for Birch Trading", "15m")
  expect tab.count(css(".off-scale")) == 0
  tab.type("Threshold for Birch Trading", "1000m")
  enter(tab, "Threshold after a downgrade", "18.25m")
  expect tab.texts(css(".off-scale")) == ["↑ Threshold $1000m, then $18.25m"]
}

// Where a line through one sum for each day has its corners, on a firm's side of the axis.
fn line(preview: Preview, firm: Firm, cents: fn(Entry) -> Int) -> List<(Int, Int)> {
  sign = if firm == :theirs { 1 } else { -1 }
  List.filled_by(260, day => (Int(day), sign * cents(preview.entries(firm)[day]) / 100_000))
}

// A shape has to have these corners, and none of them may be cut off by its chart's frame.
fn expect_shape(tab: BrowserTab, chart: Str, shape: Str, expected: [(Int, Int)]) {
  frame =
    tab.attribute(css("{chart} svg:has({shape})"), "viewBox") else panic("the chart has a frame")
  edges = frame.split(' ').list().filter_map(word => word.to_int())
  [0, upper_edge, 259, depth] = edges else panic("the frame spans the year")
  expect corners(tab, "{chart} {shape}") == expected
  expect expected.all(corner => upper_edge <= -corner.1 <= upper_edge + depth)
}

fn deliveries_on_their_way(entry: Entry) -> Int {
  entry.after.flat_map(it => it.on_its_way).filter(part => part.amount > 0).sum(part => part.amount)
}

// While terms are pinned, there's a second drawing for paper.
const on_screen = ".levels:not(.print-only)"

fn expect_levels(tab: BrowserTab, firm: Firm, preview: Preview, pinned: Preview) {
  side = "[data-firm={firm.name}]"
  cover = line(preview, firm, entry => entry.cover())
  shade = line(preview, firm, entry => entry.owed)
    + line(preview, firm, entry => min(entry.owed, entry.cover())).reversed()

  expect_shape(tab, on_screen, "{side} .cover", cover)
  expect_shape(tab, on_screen, "{side} .cover-edge", cover)
  expect_shape(tab, on_screen, "{side} .uncovered", shade)
  expect_shape(tab, on_screen, "{side} .pinned", line(pinned, firm, entry => entry.cover()))

  // The small chart has just two shapes for each firm, in turn.
  expect_shape(tab, ".thumbnail", ".cover:nth-child({2 * Int(firm) + 1})", cover)
  expect_shape(tab, ".thumbnail", ".uncovered:nth-child({2 * Int(firm) + 2})", shade)

  if preview.terms.has_wait() {
    stripes = line(
      preview,
      firm,
      entry => min(entry.owed, entry.cover() + deliveries_on_their_way(entry)),
    ) + line(preview, firm, entry => min(entry.owed, entry.cover())).reversed()
    for chart in [on_screen, ".thumbnail"] { expect_shape(tab, chart, ".awaited{side}", stripes) }
  } else {
    expect tab.count(css(".awaited, .key-awaited")) == 0
  }

  // A threshold that the debt never nears may be outside the frame.
  if preview.terms.threshold_of(firm) is none {
    expect tab.count(css("{side} .threshold")) == 0
  } else {
    expect corners(tab, "{on_screen} {side} .threshold")
      == line(preview, firm, entry => entry.duties.limits.threshold else 0)
  }
}

fn expect_calls(tab: BrowserTab, firm: Firm, preview: Preview) {
  var deliveries = List<(Int, Int)>(), returns = List<(Int, Int)>()
  for day, entry in preview.entries(firm) {
    if entry.transfer() > 0 { deliveries.push((day, entry.transfer() / 100_000)) }
    if entry.transfer() < 0 { returns.push((day, entry.transfer() / 100_000)) }
  }

  expect_shape(tab, ".calls [data-firm={firm.name}]", ".deliveries", deliveries)
  expect_shape(tab, ".calls [data-firm={firm.name}]", ".returns", returns)
}

fn expect_drawn(tab: BrowserTab, story: Story, choices: Choices, pinned: Choices) {
  (preview, pinned_preview) = (Preview(choices, story.market()), Preview(pinned, story.market()))
  for firm in Firm.all {
    expect_levels(tab, firm, preview, pinned_preview)
    expect_calls(tab, firm, preview)
  }

  // The collateral is filled in as far as the axis, and no other shape is.
  filled = "[d$=' V0 H0 Z']:not(.print-only *)"
  expect tab.count(css(".cover{filled}")) == 4 and tab.count(css(filled)) == 4
}

test "each shape of both charts draws its own sum for its own firm, under a spread of terms" {
  set_time_limit(120s)
  story = each(Story.storm, Story.shock, Story.seesaw)
  tab = open_tab("/")
  tab.resize(360, 740)
  for label in ["Pin to compare", story.label] { tab.click(label) }
  for seed in 0..4 {
    choices = likely_choices(4 * Int(story) + seed)
    tab.visit(link_to(choices))
    expect_drawn(tab, story, choices, Preset.balanced.choices())
  }
}

test "the frame makes room for pinned collateral that's far above the present terms'" {
  deep = Choices { ..Preset.balanced.choices(), discounts: [9000; 4] }
  tab = open_tab(link_to(deep))
  tab.resize(360, 740)
  for label in ["Pin to compare", "Strict"] { tab.click(label) }
  expect_drawn(tab, :storm, Preset.strict.choices(), deep)
}

test "what's uncovered but on its way is striped, and the legend names it" {
  tab = open_tab(link_to(with_time(:balanced)))
  tab.resize(360, 740)
  tab.click("Pin to compare")
  expect tab.texts(css(".legend li:has(.key-awaited)")) == ["Uncovered, but on its way"]
  expect_drawn(tab, :storm, with_time(:balanced), with_time(:balanced))

  // On 27 January nothing is held yet, and on 2 August $1,616,666.67 is on its way.
  stripes = corners(tab, "{on_screen} .awaited[data-firm=theirs]")
  expect [17, 150].map(day => (stripes[519 - day].1, stripes[day].1)) == [(0, 600), (6086, 7703)]
  [drawing, layer] = tab.bounding_boxes(css(".levels svg")) else panic("there are two layers")
  expect layer == drawing
}
