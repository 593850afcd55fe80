// A line of the history and a work order each keep the name that their maker had then. The name
// that they have now is shown beside it, so that nobody can borrow a name and then give it back.

// Returns none if they're still called the same.
pub fn if_changed(name_then: Str, name_now: Text) -> Text? {
  claim (result else name_then) == name_now

  if name_now == name_then { none } else { name_now }
}

// Gives "Rafiq" or "Rafiq (now Rafiq Mia)".
pub fn then_and_now(name_then: Str, new_name: Text?) -> Text {
  if new_name is some(name) { "{name_then} (now {name})" } else { name_then }
}
