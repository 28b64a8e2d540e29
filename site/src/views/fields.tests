import test_tabs { BrowserTab, css, open_tab, role, wait }

with test_tabs

// Presses as a person does, and lets go a moment later without moving.
fn click_slowly(tab: BrowserTab, control: Str) {
  tab.hover(control)
  tab.pointer_down()
  wait(150ms)
  tab.pointer_up()
}

test "the click that leaves a refused figure still works its switch" {
  tab = open_tab("/")
  tab.type("Minimum amount", "plenty")
  click_slowly(tab, "Round transfers")
  expect not tab.is_checked("Round transfers")
  expect tab.has_text(role(:alert), "“plenty” won't do, so it's still $250,000.")
  expect tab.value("Minimum amount") == "$250,000"
}
