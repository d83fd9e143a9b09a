// A line of a campaign or a list ends with LF or CR LF, though an editor may show others.
import scan
import unicode

pub const odd_line_end_message = "a line has to end with LF or CR LF"

// Returns the position of the line's first odd line end, if any text comes after that.
pub fn find_odd_line_end(line: Str) -> Size? {
  var scanner = scan.new(line)
  _ = scanner.eat_chars_while(c => not is_odd_line_end(c))
  if unicode.trim(scanner.rest).is_empty() { none } else { scanner.offset() }
}

// An editor may show a new line after any of these, where the program would read on.
fn is_odd_line_end(c: Char) -> Bool {
  c is '\r' | '\u{b}' | '\u{c}' | '\u{85}' | '\u{2028}' | '\u{2029}'
}
