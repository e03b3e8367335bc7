// How the screens write points and lengths of time.

pub fn points(count: Int) -> Text { count.with_noun("point", "points") }

pub fn minutes(count: Int) -> Text {
  match (count / 60, count % 60) {
    (0, rest) => "{rest} min"
    (hours, 0) => "{hours} h"
    (hours, rest) => "{hours} h {rest} min"
  }
}

expect minutes(45) == "45 min" and minutes(180) == "3 h" and minutes(61) == "1 h 1 min"
