// What makes a person's name acceptable, and how one goes into a sentence. A test's name is in
// src/test_names.stet. A form shows the message that follows each `where`.
import unicode

// An older name needn't be a UserName, so show a saved one only through `account.name_of`.
pub type SavedName = Text
  where not it.is_blank() and it.char_count() <= 100, "Enter a name of up to 100 characters."

// A name that can be chosen now, and can go into a sentence on the page or in mail.
pub type UserName = SavedName
  where not it.chars.any(char => disturbs_text(char)),
    "A name can't have a line break, a control character or a mark that changes the direction of text. Type it again without."

// Joiners aren't here, since Persian and Indic names need them.
fn disturbs_text(char: Char) -> Bool {
  match char {
    '\u{0}'..='\u{1f}' | '\u{7f}'..='\u{9f}' => true  // controls, including most line breaks
    '\u{2028}' | '\u{2029}' => true                   // the other line breaks
    // direction
    '\u{61c}' | '\u{200e}' | '\u{200f}' | '\u{202a}'..='\u{202e}' | '\u{2066}'..='\u{2069}' => true
    else => false
  }
}

// For what was saved before such characters were refused. Each run of them becomes a space, unless
// it's at either end.
pub fn as_one_line(text: Str) -> Text {
  unicode.split_where(text, char => disturbs_text(char)).filter(it => not it.is_empty()).join(" ")
}

// An invisible left-to-right mark if the text has any script that runs the other way, or else "".
// Put it between a name and a number, which would change places, and before a name that begins a
// mail, which would turn the whole line round. A Latin word does as well.
pub fn direction_mark(text: Str) -> Str {
  if text.chars.any(char => is_right_to_left(char)) { "\u{200e}" } else { "" }
}

// Unicode keeps these blocks for such scripts.
fn is_right_to_left(char: Char) -> Bool {
  match char {
    '\u{590}'..='\u{8ff}' | '\u{fb1d}'..='\u{fdff}' | '\u{fe70}'..='\u{fefe}' => true
    '\u{10800}'..='\u{10fff}' | '\u{1e800}'..='\u{1efff}' => true
    else => false
  }
}
