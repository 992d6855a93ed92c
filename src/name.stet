// The name of a color, a paint, a kind of vision or a light. It's safe to print as it is.
pub type Name = Text where is_name(it), "can't be blank or hold a control character"

const printable_ascii = ascii_set_where(c => c is ' '..='~')

pub fn is_name(text: Str) -> Bool {
  if text.is_blank() { return false }
  text.bytes.skip(0, printable_ascii) == text.size
    or not text.char_list().any(c => c.is_unsafe_to_print())
}

expect is_name("Grüne Route") and not is_name(each("", " ", "a\nb", "\u{1b}[2J", "a\u{7f}"))
