// The kinds of value that the records are made of.

// What staff call a model, a unit, a port or any other record, such as "olt-1". Only lower case is
// allowed, so that a label has one spelling.
pub type Label = Text
  where is_label(it),
    "must be 1 to 64 of a-z, 0-9, '.', '_' and '-', and begin with a letter or a digit"

fn is_label(text: Str) -> Bool {
  1 <= text.size <= 64
    and text.bytes[0] is 'a'..='z' | '0'..='9'
    and text.bytes.all(byte => byte is 'a'..='z' | '0'..='9' | '.' | '_' | '-')
}

pub type Name = Text
  where not it.is_blank() and it.char_count() <= 200, "must have 1 to 200 characters"

pub type Remark = Text where it.char_count() <= 1000, "must have at most 1,000 characters"

// One part's loss, in hundredths of a decibel. No usable light gets through 100 dB.
pub type Loss = Int where 0 <= it <= 10_000

// The most loss that a source's or a terminal's optics work with, in the same unit.
pub type Budget = Int where 0 <= it <= 10_000

expect ["olt-1", "7", "a.b_c", "x".repeat(64)].all(text => is_label(text))
expect not ["", "OLT", "..", "-a", "a b", "a/b", "क", "x".repeat(65)].any(text => is_label(text))
