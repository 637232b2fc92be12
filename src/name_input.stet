// A name in a form's input. The API takes names that an input can't hold: a browser would drop
// their line breaks, and swap a NUL for a longer character.
import ./route { Name }

// What an input shows for a name, and so what comes back if the engineer leaves it alone.
pub fn shown(name: Str) -> Text {
  name.replace("\r", " ").replace("\n", " ").replace("\0", "?")
}

// The name to save when a form that showed `current` sends `sent`.
pub fn to_save(sent: Name, current: Name) -> Name {
  if sent == shown(current) { current } else { sent }
}
