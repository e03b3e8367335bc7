// What's known about a team.
import ./announcement { Name }

pub type Members = Text where it.char_count() <= 200, "Keep the list to 200 characters."

pub data Entry { name: Name, members: Members = "" }
