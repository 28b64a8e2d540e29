fn dates_in(schedule: Schedule) -> List<time.Date> {
  var dates = List<time.Date>()
  for day in 0..days_in_year {
    if schedule.includes(day) { dates.push(date_of(day)) }
  }

  dates
}

test "the year has every weekday from 4 January to 31 December" {
  whole_year = first_monday.through(time.Date { year: 2027, month: 12, day: 31 })
  expect dates_in(:daily) == whole_year.filter(date => date.weekday() <= 5)
}

test "a weekly schedule falls on its weekday" (weekday: Weekday) {
  dates = dates_in(:weekly(weekday))
  expect dates.size == 52 and dates.all(date => date.weekday() == Int(weekday) + 1)
}

test "a monthly schedule falls on each month's last business day" {
  expect dates_in(:monthly).map(date => Int(date.day))
    == [29, 26, 31, 30, 31, 30, 30, 31, 30, 29, 30, 31]
}

test "no two valuations are closer than their schedule's shortest gap" (schedule: Schedule) {
  days = List.filled_by(days_in_year, day => Int(day)).filter(day => schedule.includes(day))
  expect List.filled_by(days.size - 1, at => days[at + 1] - days[at]).min()
    == schedule.shortest_gap()
}
