// The name of a color, a paint, a kind of vision or a light. It's safe to print as it is. A file
// can only give one through `read`, so it never has a direction mark.
pub type Name = distinct Text where is_name(it)

pub const refusal = "can't be blank or hold a control character"

pub Name is Shown {
  fn text(self) -> Text { Text(self) }
}

pub Name is FromText {
  misfit = refusal

  fn read(text: Str) -> Name? { Name.of(without_marks(text)) }
}

// Hebrew and Arabic text often carries these unseen, to set its direction.
pub fn without_marks(text: Str) -> Text {
  text.replace("\u{200e}", "").replace("\u{200f}", "").replace("\u{61c}", "")
}

const printable_ascii = ascii_set_where(c => c is ' '..='~')

pub fn is_name(text: Str) -> Bool {
  if text.is_blank() { return false }
  text.bytes.skip(0, printable_ascii) == text.size
    or not text.char_list().any(c => c.is_unsafe_to_print())
}

expect is_name("Grüne Route") and not is_name(each("", " ", "a\nb", "\u{1b}[2J", "a\u{7f}"))
