// How the names of sponsors and donors are compared.
import printf
import unicode

// Names are the same if they differ only in case, in spacing, in their kind of apostrophe or in
// characters that can't be seen.
pub fn name_key(name: Str) -> Text {
  var visible = ""
  for c in name.chars {
    if not is_ignored(c) { visible.push_char(c) }
  }

  // The apostrophes come last, since folding the case of ŉ makes one.
  unicode.name_key(printf.replace_control_chars(tidy_name(visible)))
    .replace("\u{2018}", "'")
    .replace("\u{2019}", "'")
    .replace("\u{2bc}", "'")
}

// A tab or a line break is a control character too, but it parts words.
fn is_ignored(c: Char) -> Bool {
  unicode.is_default_ignorable(c) or (unicode.category(c) is :control and not c.is_space())
}

// Evens out a name's spaces.
pub fn tidy_name(name: Str) -> Text { unicode.words(name).join(" ") }
