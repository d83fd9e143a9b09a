// A line of a campaign or a list ends with LF or CR LF, though an editor may show others.

pub const odd_line_end_message = "a line has to end with LF or CR LF"

// An editor may show a new line after any of these, where the program would read on.
pub fn is_odd_line_end(c: Char) -> Bool {
  c is '\r' | '\u{b}' | '\u{c}' | '\u{85}' | '\u{2028}' | '\u{2029}'
}
