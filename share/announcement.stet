// What an organizer announces about an event. A form shows the message that follows each `where`.
import time

pub type Name = Text
  where not it.is_blank() and it.char_count() <= 60, "Enter a name of up to 60 characters."

pub type Briefing = Text where it.char_count() <= 1_000, "Keep the briefing to 1,000 characters."

// The longest contests of this kind last two days.
pub type Minutes = Int where 1 <= it <= 2_880, "Enter from 1 to 2,880 minutes."
pub type Points = Int where 1 <= it <= 1_000, "Enter from 1 to 1,000 points."
pub type HandInMinutes = Int where 1 <= it <= 240, "Enter from 1 to 240 minutes."

// Each team has `time_limit` from when it leaves, and loses `penalty` for each minute over that.
// Once it's back, it has `hand_in_time` to hand in its sheet.
pub data Terms { time_limit: Minutes = 240, penalty: Points = 2, hand_in_time: HandInMinutes = 15 }

pub data Details { name: Name, day: time.Date, briefing: Briefing = "", terms: Terms = Terms {} }

pub type Phase = draft | entries | underway | closed

pub table Phase.next(self) -> Phase? {
  :draft    => :entries
  :entries  => :underway
  :underway => :closed
  :closed   => none
}

pub fn Phase.has_started(self) -> Bool { self is :underway | :closed }
