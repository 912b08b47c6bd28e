// The two kinds of text that people give us. Both are safe to print as they are.
import unicode

// Names a skill, an exercise or a trainee. It can be typed as one argument, and be a file's name.
pub type Id = Text
  where is_id(it), "must start with a letter or a digit, and have only those and - _ ."

// A title, or an instructor's name.
pub type Line = Text where is_line(it), "must be one line that isn't blank"

fn is_id(text: Str) -> Bool {
  chars = text.char_list()
  first = chars.first() else return false
  is_letter_or_digit(first) and chars.all(c => is_letter_or_digit(c) or c is '-' | '_' | '.')
}

fn is_letter_or_digit(c: Char) -> Bool { unicode.is_letter(c) or c.is_digit() }

fn is_line(text: Str) -> Bool {
  not text.is_blank() and not text.char_list().any(c => c.is_unsafe_to_print())
}

expect is_id(each("B1", "7", "zoë.o-neil_2"))
expect not is_id(each("", "-x", ".", "..", "a/b", "a b", "a\n"))
expect is_line("Two streams, one runway")
expect not is_line(each("", "  ", "a\nb"))
