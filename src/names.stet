// The kinds of text that callers send.

// Lines are matched by the codes of their area and task. A code has only one spelling, so "Attic"
// and "attic " can't become two rooms.
pub type Code = Text where is_code(it), "must be 1 to 60 of a-z, 0-9 and -"

// Postgres can't store a NUL, and its own refusal wouldn't name the field.
pub type Storable = Text where not it.has(0), "can't have a NUL character"

pub type Name = Storable where 1 <= it.char_count() <= 200
pub type Ref = Storable where 1 <= it.char_count() <= 60
pub type Description = Storable where it.char_count() <= 500
pub type Reason = Storable where 1 <= it.char_count() <= 500

fn is_code(text: Str) -> Bool {
  1 <= text.size <= 60 and text.bytes.all(byte => byte is 'a'..='z' | '0'..='9' | '-')
}

expect is_code("slope-2")
expect not is_code(each("", "Attic", "attic ", "a/b", "a".repeat(61)))
