import test_tabs { css, open_tab }

with test_tabs

test "the page fits a phone, even with long names and the largest sums" {
  tab = open_tab("/")
  tab.resize(360, 740)
  tab.type("Counterparty", "Kapitalverwaltungsgesellschaft".repeat(3))
  tab.type("Rounding step", "1000m")
  tab.type("Discount on cash", "99")
  for label in ["Pin to compare", "All calls", "Relaxed", "Changes"] {
    tab.click(label)
    expect not tab.overflows_horizontally(css("html"))
  }
}

test "on a phone, a small chart stays in view while the terms are changed" {
  tab = open_tab("/")
  tab.resize(360, 740)
  tab.click("Tighten its terms")
  expect tab.bounding_box(css(".thumbnail")).y == 0.0
}

test "no run of clicks and typing breaks the page" {
  set_time_limit(120s)
  open_tab("/").run_random_steps(60)
}
