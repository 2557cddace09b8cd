// What the admin calls a technique, a treatment or a mat. It has only one spelling, and can go in a
// path as it is.
pub type Name = Text where is_name(it), "must have 1 to 60 lower-case letters, digits or hyphens"

fn is_name(text: Str) -> Bool {
  1 <= text.size <= 60 and text.bytes.all(byte => byte is 'a'..='z' | '0'..='9' | '-')
}

expect is_name("foot-2") and is_name("a".repeat(60))
expect not is_name(each("", "Foot", "a b", "a/b", "a".repeat(61)))
