// How the screens write points, times and rulings.
import locale
import ../../share/decisions { Decision }

pub fn points(count: Int) -> Text { count.with_noun("point", "points") }

pub fn signed(count: Int) -> Text {
  if count > 0 { "+{count}" } else if count < 0 { "−{-count}" } else { "0" }
}

pub fn minutes(count: Int) -> Text {
  match (count / 60, count % 60) {
    (0, rest) => "{rest} min"
    (hours, 0) => "{hours} h"
    (hours, rest) => "{hours} h {rest} min"
  }
}

expect minutes(45) == "45 min" and minutes(180) == "3 h" and minutes(61) == "1 h 1 min"

pub fn stopwatch(length: Duration) -> Text {
  seconds = length.seconds()
  "{seconds / 3600}:{(seconds / 60 % 60).zero_pad(2)}:{(seconds % 60).zero_pad(2)}"
}

pub fn countdown(time_left: Duration) -> Text {
  if time_left < 0s { "{stopwatch(-time_left)} over" } else { "{stopwatch(time_left)} left" }
}

expect countdown(25h + 2m + 3s) == "25:02:03 left" and countdown(-1s) == "0:00:01 over"

pub fn lateness(late_minutes: Int) -> Text {
  if late_minutes == 0 { "in time" } else { "{minutes(late_minutes)} late" }
}

pub fn time_of_day(at: Moment?) -> Text {
  if at is some(moment) { locale.moment_time(moment, :medium) } else { "—" }
}

pub fn ruling(decision: Decision) -> Text {
  match decision {
    :void(number) => "Checkpoint {number} voided"
    :allow(number) => "Checkpoint {number} allowed"
    :credit(credited) => "Credit of {minutes(credited)}"
    :disqualify => "Disqualified"
  }
}
