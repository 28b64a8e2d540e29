// How sums, percentages and dates are written, and how typed ones are read.
import zone
import ../rules/assets { Discount }
import ../rules/calendar { Day, DueDay, Time, date_of, last_day }
import ../rules/money { Amount, dollar, million, thousand }

type Hundredths = Decimal(2)

// Writes every cent, as in $1,250.00.
pub fn exact(cents: Int) -> Text {
  digits = "{(cents.abs() / dollar).with_commas()}.{(cents.abs() % dollar).zero_pad(2)}"
  if cents < 0 { "−${digits}" } else { "${digits}" }
}

// Leaves off the cents if there are none, as in $1,250.
pub fn dollars(cents: Int) -> Text {
  text = exact(cents)
  text.strip_suffix(".00") else text
}

// Rounds a sum for a headline or an axis, as in $1.25m.
pub fn short(cents: Int) -> Text {
  if cents < thousand { return dollars(cents) }
  thousands = divide_to_nearest(cents, thousand)
  if thousands < 1000 { return "${thousands}k" }
  "${hundredths(divide_to_nearest(cents, million / 100))}m"
}

// Is as short as it can be without rounding, as in $20m or $15,000,001.
pub fn brief(cents: Int) -> Text {
  is_round = cents % (if cents < million { thousand } else { million / 100 }) == 0
  if is_round { short(cents) } else { dollars(cents) }
}

fn divide_to_nearest(number: Int, unit: Int) -> Int { (number + unit / 2) / unit }

fn hundredths(count: Int) -> Text { Hundredths.units(count).text().without_trailing_zeros() }

pub fn percentage(discount: Int) -> Text { "{hundredths(discount)}%" }

pub fn days(count: Int) -> Text { count.with_noun("day", "days") }

pub fn long_date(day: Day) -> Text { format_day("%A %-d %B %Y", day) }
pub fn short_date(day: DueDay) -> Text { format_day("%-d %b", day) + next_year(day) }
pub fn due_date(day: DueDay) -> Text { format_day("%-d %B", day) + next_year(day) }
pub fn month_name(day: Day) -> Text { format_day("%b", day) }

fn next_year(day: DueDay) -> Text {
  if day > last_day { format_day(" %Y", day) } else { "" }
}

fn format_day(pattern: Str, day: DueDay) -> Text {
  zone.format(pattern, date_of(day).start_of_day())
}

// Reads a sum such as "$250,000.50", "250k" or "1.5m". A fraction of a cent is refused.
pub fn read_amount(typed: Str) -> Amount? {
  lower = typed.trim().lower_ascii()
  (digits, zeros) = split_suffix((lower.strip_prefix("$") else lower).trim())
  number = try without_commas(digits)
  if zeros == 0 and point_may_mark_thousands(number) { return none }
  Amount.of(try read_hundredths(number, zeros: zeros))
}

// Takes off any k or m, and returns how many zeros it stands for.
fn split_suffix(number: Str) -> (Str, Int) {
  if number.strip_suffix("k") is some(thousands) { return (thousands, 3) }
  if number.strip_suffix("m") is some(millions) { return (millions, 6) }
  (number, 0)
}

// A comma has to mark thousands. Someone who types "1,5m" doesn't mean fifteen million.
fn without_commas(number: Str) -> Text? {
  groups = number.split(',').list()
  for at in 1..groups.size {
    if groups[at - 1].has('.') or groups[at].bytes.skip(0, digit_set) != 3 { return none }
  }

  if groups.size > 1 and (groups[0].to_int() else 0) is not 1..=999 { return none }
  groups.join("")
}

const digit_set = ascii_set("0123456789")

// Someone who types "250.000" may mean $250 or $250,000.
fn point_may_mark_thousands(number: Str) -> Bool {
  number.cut('.').1 is some(decimals) and decimals.size > 2
}

// Reads a percentage such as "2.5" or "2.5%".
pub fn read_discount(typed: Str) -> Discount? {
  Discount.of(try read_hundredths(typed.trim().strip_suffix("%") else typed))
}

// Moves a number's point right by `zeros` places, and returns it in hundredths. It's refused if
// that leaves a fraction of one, or if it has an exponent, as "1e1" does.
fn read_hundredths(number: Str, zeros: Int = 0) -> Int? {
  if number.has('e') or number.has('E') { return none }

  // An exponent of our own moves the point without rounding.
  Hundredths.read("{number.trim()}e{zeros}")?.units
}

// Reads a time such as "2", "2 days" or "1 business day".
pub fn read_time(typed: Str) -> Time? {
  lower = typed.trim().lower_ascii()
  unit = ["business days", "business day", "days", "day"].first_where(it => lower.ends_with(it))
  Time.of(try lower[..lower.size - (unit?.size else 0)].trim().parse_digits(10))
}
