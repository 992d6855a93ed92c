// The name of a color, a paint, a kind of vision or a light. It's safe to print as it is. A file
// can only give one through `read`, so it never has a direction mark.
pub type Name = distinct Text where is_name(it)

pub const refusal = "can't be blank or hold a control character"

pub Name is Shown {
  fn text(self) -> Text { Text(self) }
}

pub Name is FromText {
  misfit = refusal

  fn read(text: Str) -> Name? { Name.of(without_direction_marks(text)) }
}

// Hebrew and Arabic text often carries these unseen, to set its direction.
pub fn without_direction_marks(text: Str) -> Text {
  text.replace("\u{200e}", "").replace("\u{200f}", "").replace("\u{61c}", "")
}

const printable_ascii = ascii_set_where(c => c is ' '..='~')

// This refuses direction marks too, since they're unsafe to print. So a text that passes is already
// as `read` would return it.
pub fn is_name(text: Str) -> Bool {
  if text.is_blank() { return false }
  text.bytes.skip(0, printable_ascii) == text.size
    or not text.char_list().any(c => c.is_unsafe_to_print())
}

expect is_name("Grüne Route") and not is_name(each("", " ", "a\nb", "\u{1b}[2J", "a\u{7f}"))

test "no name holds a character that reading it would drop" {
  for code in u32(0)..=0x10ffff {
    text = "a{Char.of(code) else continue}"
    if without_direction_marks(text) != text { expect not is_name(text) }
  }
}
