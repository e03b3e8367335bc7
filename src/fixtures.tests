// The event that the scenes share.
import time
import ../share/announcement { Details, Terms }

// It's on the day that a scene starts. Teams have three hours, and lose 2 points a minute.
pub fn three_valleys() -> Details {
  Details {
    name: "Three Valleys Round",
    day: time.Date { year: 2027, month: 3, day: 1 },
    briefing: "Start and finish at the Wasdale village hall. Carry a map, a whistle and a pencil.",
    terms: Terms { time_limit: 180, penalty: 2 },
  }
}
