// The names of rooms and of kinds of furniture. They're also their ids, in paths and in JSON.

// The place that has whatever isn't in a room. It's never booked for an event.
pub const storage = "storage"

pub type Name = Text where is_name(it), "must have 1 to 40 lower-case letters, digits and hyphens"

fn is_name(text: Str) -> Bool {
  1 <= text.size <= 40 and text.bytes.all(c => c is 'a'..='z' | '0'..='9' | '-')
}

expect Name.of("main-hall-2") is not none
expect Name.of(each("", "Main", "a.b", "a b", "é", "a".repeat(41))) is none
