// Gives a report's file the very text that standard error would get.
import system

// Returns what `io.print_error` writes for this text. That escapes any control characters in the
// layouts' names, except for those that begin a color code.
pub fn as_printed(text: Str) -> Text {
  var printed = "", at = 0
  for char in text.chars {
    is_kept = not char.is_unsafe_to_print() or char is '\n' | '\t' or starts_with_color(text[at..])
    if is_kept { printed.push_char(char) } else { printed.add("{system.unquoted_line("{char}")}") }
    at += char.utf8_size()
  }

  "{printed}\n"
}

const color_parameters = ascii_set("0123456789;:")

fn starts_with_color(text: Str) -> Bool {
  rest = text.strip_prefix("\u{1b}[") else return false
  rest.get(rest.skip(0, color_parameters)) == 'm'
}
