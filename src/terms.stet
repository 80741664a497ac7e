// The words and numbers that the operator types. Each one's range is part of its type, so it's
// checked once, where it's read from a line or from the disk.

pub const max_word_size = 20  // An electronic tag has 15 digits.
pub const max_pounds = 9_999  // The most that a four-digit scale shows.

// Tags are kept in upper case, so that each has one spelling.
pub type Tag = Text where is_tag(it)

// What could be read of a tag, with `?` for one unreadable character and `*` for any number.
pub type Reading = Text where is_reading(it)

pub type Pounds = Int where 1 <= it <= max_pounds

pub type Kind = cow | heifer | bull | steer

// A name that the operator makes up. These are kept in lower case.
pub type Label = Text where is_label(it)

pub table Use | word: Str {
  sale        | "SALE"
  keep        | "KEEP"
}

// The animals in a sale pen are a sale group. No cow belongs in a weaning pen.
pub data Pen { name: Label, use: Use, is_weaning: Bool = false }

// Where an animal goes if no goal suits it.
pub const rest: Pen = Pen { name: "rest", use: :keep }

// The same, for a calf that the chute weaned.
pub const rest_calves: Pen = Pen { name: "rest-calves", use: :keep, is_weaning: true }

fn is_label(text: Str) -> Bool {
  1 <= text.size <= max_word_size and text.bytes.all(c => c is 'a'..='z' | '0'..='9' | '-')
}

fn is_tag(text: Str) -> Bool {
  1 <= text.size <= max_word_size and text.bytes.all(c => c is 'A'..='Z' | '0'..='9' | '-')
}

fn is_reading(text: Str) -> Bool {
  1 <= text.size <= 2 * max_word_size
    and text.bytes.all(c => c is 'A'..='Z' | '0'..='9' | '-' | '?' | '*')
}
