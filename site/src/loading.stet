// The server draws a visit's first screen, which on a weak signal shows seconds before the page's
// script comes. If that screen has a clock on it, the script draws it afresh, which empties its
// forms and drops a press. So such a screen holds those back until this is true.
pub var has_script = false

task start { @has_script = true }
