test "sums are written to the cent, or shortened for a headline" {
  expect exact(123_456_705) == "$1,234,567.05" and exact(-5) == "−$0.05"
  expect dollars(25_000_000) == "$250,000" and dollars(25_000_050) == "$250,000.50"
  expect short(0) == "$0" and short(24_950_000) == "$250k" and short(99_960_000) == "$1m"
  expect short(123_500_000) == "$1.24m" and short(10 * million) == "$10m"
}

test "percentages and dates are written plainly" {
  expect [0, 250, 1000].map(discount => percentage(discount)) == ["0%", "2.5%", "10%"]
  expect long_date(149) == "Friday 30 July 2027" and short_date(5) == "11 Jan"
  expect due_date(259) == "31 December" and due_date(260) == "3 January 2028"
  expect short_date(264) == "7 Jan 2028"
}

test "a sum can be typed in the usual ways" {
  for typed in ["250000", " $250,000.00 ", "250k", "250 K", "0.25m"] {
    expect read_amount(typed) == 25_000_000
  }

  expect read_amount("1.23456789m") == 123_456_789
}

test "a sum is refused rather than guessed at" {
  for typed in [
    "", "k", "lots", "-5", "1.005", "1,5m", "0,250m", "1.000,000", "1,0000", "1e3", "1001m",
  ] {
    expect read_amount(typed) is none
  }

  for typed in ["", "100", "-1", "2,5", "0.125"] { expect read_discount(typed) is none }
}

test "what's written reads back the same" (amount: Amount, discount: Discount) {
  expect read_amount(dollars(amount)) == amount
  expect read_discount(percentage(discount)) == discount
}

test "a brief sum is never rounded" (amount: Amount) {
  for unit in [1, dollar, thousand, 10 * thousand] {
    cents = amount / unit * unit
    expect read_amount(brief(cents)).map(it => Int(it)) == cents
  }
}

test "a time is 0 to 5 whole days" (time: Time) {
  for typed in ["{time}", " {time} ", days(time), "{time} Business Days"] {
    expect read_time(typed) == time
  }

  for typed in ["", "days", "6", "1.5", "-1", "1,0", "2 weeks", "1k", "9".repeat(30)] {
    expect read_time(typed) is none
  }
}

// Every way of writing up to four digits after a point, from these three.
fn all_decimals() -> List<Text> {
  var all: List<Text> = [""]
  for at in 0..40 { all += ["0", "1", "5"].map(digit => "{all[at]}{digit}") }
  all
}

// What a number comes to in hundredths of a unit, unless it leaves a fraction of one.
fn in_hundredths(whole: Int, decimals: Str, unit: Int = 1) -> Int? {
  parts = 10.pow(decimals.size)
  scaled = (whole * parts + (decimals.to_int() else 0)) * 100 * unit
  if scaled % parts == 0 { scaled / parts } else { none }
}

test "a sum is read as its digits say, but needs a k or an m for more than two decimals" {
  whole = each(0, 1, 250, 999, 1000, 250_000)
  for (suffix, unit) in [("", 1), ("k", 1000), (" M", 1_000_000)] {
    for decimals in all_decimals() {
      cents = in_hundredths(whole, decimals, unit)
      is_allowed = (unit > 1 or decimals.size <= 2) and (cents else 0) <= 1000 * million
      for start in ["{whole}", " $ {whole.with_commas()}", "+{whole}"] {
        typed = "{start}.{decimals}{suffix} "
        expect (typed, read_amount(typed).map(it => Int(it)))
          == (typed, if is_allowed { cents } else { none })
      }
    }
  }
}

test "a discount is read as its digits say, and no figure is read if it has an exponent" {
  whole = each(0, 1, 10, 98)
  for decimals in all_decimals() {
    for suffix in ["", "%", " % "] {
      expect read_discount("{whole}.{decimals}{suffix}").map(it => Int(it))
        == in_hundredths(whole, decimals)
    }

    for number in ["{whole}", "{whole}.{decimals}"] {
      for exponent in ["e0", "e1", "E1", "e+1", "e-1", "E-01"] {
        typed = "{number}{exponent}"
        expect read_discount(typed) is none and read_discount("{typed}%") is none
        expect read_amount(typed) is none and read_amount("{typed}k") is none
        expect read_time(typed) is none
      }
    }
  }
}
