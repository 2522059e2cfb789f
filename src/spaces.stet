// The rule on spaces. The timetable, the feed and the command line all go by it, so that an id
// matches wherever it's written.

// Spaces around a text don't count. Tabs and line ends are spaces too, but a no-break space isn't.
pub fn trim(text: Str) -> Str { text.trim() }

// A value that's empty without its spaces isn't given.
pub fn given_value(text: Str?) -> Str? {
  value = trim(try text)
  if value.is_empty() { none } else { value }
}

expect given_value(" \tPRA 2\r\n") == "PRA 2"
expect given_value(" ") is none
expect given_value("\u{a0}PRA") == "\u{a0}PRA"
