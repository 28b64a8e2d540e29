import test_tabs { BrowserTab, css }

// The day and the level of each corner of a shape in the chart, in thousands of dollars upward.
pub fn corners(tab: BrowserTab, selector: Str) -> List<(Int, Int)> {
  path = tab.attribute(css(selector), "d") else panic("the shape isn't drawn")
  var found = List<(Int, Int)>()
  for step in path.replace("M", "").replace(",0V", ",").split(' ') {
    (day, some(level)) = step.cut(',') else continue
    found.push((number(day), -number(level)))
  }

  found
}

fn number(text: Str) -> Int { text.to_int() else panic("a corner has whole numbers") }
