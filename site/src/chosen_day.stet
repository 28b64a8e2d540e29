// The day that the worked example is about.
import ./editing
import ./rules/calendar { Day, days_in_year, last_day }
import ./rules/terms { Firm }
import ./words/example { Example }

const time_per_day = 60ms

// Until a day is picked, it's the day of the downgrade, in whichever year is showing.
var picked: Day? = none

pub live day: Day = @picked else editing.market.downgrade_day
pub live worked = Example(editing.preview, @day, editing.choices.names)
pub live is_playing = play.running

live call_days = find_call_days()
pub live previous_call = @call_days.last_where(other => other < @day)
pub live next_call = @call_days.first_where(other => other > @day)

fn find_call_days() -> List<Day> {
  var days = List<Day>()
  for other in 0..days_in_year {
    if Firm.all.any(firm => editing.preview.entries(firm)[other].transfer() != 0) {
      days.push(other)
    }
  }

  days
}

pub fn pick(chosen: Day) {
  play.stop()
  @picked = chosen
}

pub action play() {
  restart if running

  for next in 0..=last_day {
    @picked = next
    await sleep(time_per_day)
  }
}
