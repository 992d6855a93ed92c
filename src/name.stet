// The name of a color, a paint, a kind of vision or a light. It's safe to print as it is.
pub type Name = Text where is_name(it), "can't be blank or hold a control character"

fn is_name(text: Str) -> Bool {
  not text.is_blank() and not text.char_list().any(c => c.is_unsafe_to_print())
}

expect is_name("Grüne Route") and not is_name(each("", " ", "a\nb", "\u{1b}[2J"))
