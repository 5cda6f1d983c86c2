// What makes a test's name acceptable. A person's name is in share/names.stet. This can't be there
// too, since it uses the server's library.
import unicode
import server/account

// A form shows this message. A new proposal's name also has to pass `shows_as_typed`.
pub type TestName = Text
  where not it.is_blank() and it.char_count() <= 200 and not it.bytes.any(byte => byte < ' '),
    "Enter the test's name, on one line of up to 200 characters."

// Otherwise a name could look just like a blocked one, and count as another test. A page draws two
// spaces as one, and `is_visible_name` allows some format characters, such as a joiner in Persian.
// This isn't part of TestName, which also has to fit the names that are already saved.
pub fn shows_as_typed(test_name: Str) -> Bool {
  name = unicode.trim(test_name)
  account.is_visible_name(name)
    and not name.contains("  ")
    and not name.chars.any(char => unicode.category(char) is :format or is_blank_or_filler(char))
}

// Unicode classes these as ordinary symbols, letters and marks, so `is_visible_name` allows them.
fn is_blank_or_filler(char: Char) -> Bool {
  match char {
    '\u{fffc}' => true  // where a document had a picture
    '\u{303f}' | '\u{13441}' | '\u{13442}' | '\u{16fe4}' | '\u{1d159}' => true  // blanks
    '\u{2d7f}' | '\u{1107f}' => true  // joiners
    // These fill a gap in a line of a manuscript.
    '\u{a8f9}' | '\u{10af6}' | '\u{1144e}' | '\u{11945}' => true
    '\u{11c44}' | '\u{11c45}' | '\u{11f48}' => true
    else => false
  }
}
