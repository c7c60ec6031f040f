// When two names of a player, a course or a competition are the same name.
import unicode

// Two names match if they differ only in their case, their white space, invisible characters, or
// the kind of apostrophe or i. Any run of white space inside a name is like one space, but isn't
// like none.
internal fn name_key(name: Str) -> Text {
  var plain = ""
  for char in name.chars {
    if is_invisible(char) { continue }
    if not char.is_space() {
      plain.push_char(if char == '’' { '\'' } else { char })
    } else if not plain.ends_with(" ") {
      plain.push(' ')
    }
  }

  key = unicode.name_key(plain)
  if key.contains("ı") or key.contains("\u{307}") { with_plain_i(key) } else { key }
}

internal fn is_blank_name(name: Str) -> Bool { name_key(name).is_empty() }

fn is_invisible(char: Char) -> Bool {
  char is '\u{ad}' | '\u{200b}'..='\u{200f}' | '\u{202a}'..='\u{202e}' | '\u{2060}'..='\u{2069}'
    | '\u{feff}'
}

// In lower case, an İ is an i and a separate dot, U+0307, which can come after another accent.
fn with_plain_i(key: Str) -> Text {
  var plain = "", is_on_i = false
  for char in unicode.nfd(key).replace("ı", "i").chars {
    if unicode.category(char) is not :nonspacing_mark { is_on_i = char == 'i' }
    if not (is_on_i and char == '\u{307}') { plain.push_char(char) }
  }

  unicode.nfc(plain)
}
