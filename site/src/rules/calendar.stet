// The made-up year has 52 whole weeks of five business days, and no holidays.
import time

pub const days_in_year = 260
pub const last_day = days_in_year - 1

const first_monday = time.Date { year: 2027, month: 1, day: 4 }

// A business day, counted from the first Monday.
pub type Day = Int where 0 <= it < days_in_year

// How many business days an asset takes to settle.
pub const max_time = 5
pub type Time = Int where 0 <= it <= max_time

// What's called late in December may be due in the next year.
pub type DueDay = Int where 0 <= it < days_in_year + max_time

pub table Weekday | label: Str {
  monday          | "Monday"
  tuesday         | "Tuesday"
  wednesday       | "Wednesday"
  thursday        | "Thursday"
  friday          | "Friday"
}

// The days on which the firms value their trades, and may call for collateral.
pub type Schedule = daily | weekly(Weekday) | monthly

pub fn date_of(day: DueDay) -> time.Date {
  first_monday.plus_days(day / 5 * 7 + day % 5) else panic("the year is within the calendar")
}

pub fn starts_month(day: Day) -> Bool { day == 0 or date_of(day - 1).month != date_of(day).month }

pub fn Schedule.includes(self, day: Day) -> Bool {
  match self {
    :daily => true
    :weekly(weekday) => day % 5 == Int(weekday)
    :monthly => day == last_day or starts_month(day + 1)
  }
}

// The fewest business days from one valuation to the next.
pub table Schedule.shortest_gap(self) -> Int {
  :daily     => 1
  :weekly(_) => 5
  :monthly   => 20
}
