// Figures that a field refuses. words/figures.tests has every way that a figure can be typed.
import test_tabs { BrowserTab, open_tab, role }
import ./helpers { enter, says }

with test_tabs

fn expect_refused(tab: BrowserTab, field: Str, typed: Str, figure: Str) {
  enter(tab, field, typed)
  expect tab.value(field) == figure
  expect tab.has_text(role(:alert), "“{typed}” won't do, so it's still {figure}.")
}

test "a figure that can't be used is explained, and changes nothing" {
  tab = open_tab("/")
  for typed in ["0", "plenty", "0.001"] {
    enter(tab, "Rounding step", typed)
    expect tab.has_text(role(:alert), "“{typed}” won't do, so it's still $50,000.")
    expect tab.value("Rounding step") == "$50,000" and says(tab, "a multiple of $50,000.")
  }

  tab.type("Rounding step, slider", "0")
  expect not tab.is_visible(role(:alert)) and says(tab, "a multiple of $1.")
}

test "a refusal says what its own field takes, and a threshold takes $0" {
  tab = open_tab("/")
  enter(tab, "Minimum amount", "")
  enter(tab, "Discount on cash", "99.01")
  enter(tab, "Threshold for Birch Trading", "0")
  expect tab.texts(role(:alert)) == [
    "A blank won't do, so it's still $250,000. Enter $0 to $1,000,000,000 in whole cents, as in 250,000 or 1.5m.",
    "“99.01” won't do, so it's still 0%. Enter 0% to 99%, to two decimal places.",
  ]
  expect tab.value("Threshold for Birch Trading") == "$0"
  expect says(tab, "The threshold for Birch Trading is $0.")
}

test "a sum whose point may mark thousands is refused, in every field for a sum" {
  tab = open_tab("/")
  tab.click("Cap each delivery")
  for (field, figure) in [
    ("Minimum amount", "$250,000"),
    ("Threshold for Birch Trading", "$3,000,000"),
    ("Threshold for Alder Capital", "$2,000,000"),
    ("Threshold after a downgrade", "$500,000"),
    ("Rounding step", "$50,000"),
    ("Cap amount", "$1,000,000"),
  ] {
    for typed in ["250.000", "$250.000", "1.500", "1,000.000"] {
      expect_refused(tab, field, typed, figure)
    }

    for (typed, taken) in [
      ("250.5", "$250.50"),
      ("250000.50", "$250,000.50"),
      ("1.500m", "$1,500,000"),
      ("1.125m", "$1,125,000"),
    ] {
      enter(tab, field, typed)
      expect tab.value(field) == taken
    }
  }
}

test "a cap outside $0.01 to $1 billion is refused" {
  tab = open_tab("/")
  tab.click("Cap each delivery")
  for typed in ["0", "-5", "lots", "0.001", "1,000,000,000.01"] {
    enter(tab, "Cap amount", typed)
    expect tab.texts(role(:alert)) == [
      "“{typed}” won't do, so it's still $1,000,000. Enter $0.01 to $1,000,000,000 in whole cents, as in 250,000 or 1.5m.",
    ]
    expect tab.value("Cap amount") == "$1,000,000" and says(tab, "each delivery is $1,000,000.")
  }
}

test "a discount with an exponent is refused" {
  (tab, field) = (open_tab("/"), "Discount on cash")
  for typed in ["1e1", "1e-1"] { expect_refused(tab, field, typed, "0%") }
  for (typed, taken) in [("10", "10%"), ("2.5%", "2.5%")] {
    enter(tab, field, typed)
    expect tab.value(field) == taken
  }
}

test "a time that isn't 0 to 5 whole days is refused" {
  tab = open_tab("/")
  tab.click("Allow time to settle")
  for typed in ["6", "1.5", "-1"] {
    enter(tab, "Time for cash", typed)
    expect tab.texts(role(:alert))
      == ["“{typed}” won't do, so it's still 1 day. Enter 0 to 5 whole business days."]
    expect tab.value("Time for cash") == "1 day" and says(tab, "Cash will settle 1 business day")
  }
}
