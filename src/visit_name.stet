// How a visit type's name prints, and when two names are the same.

import unicode

// What the timetable shows for a break, in place of a visit's name.
pub const break_label = "(break)"

pub type Name = Text
  where not it.is_blank() and not as_seen(it).is_empty(), "can't be blank",
    as_seen(it) != break_label, "can't be (break)"

// Leaves out the direction marks that come with pasted text, and turns its blanks into spaces. A
// table would print most of them as U+FFFD.
pub fn for_printing(name: Str) -> Text {
  var text = ""
  for c in name.chars {
    match c {
      '\u{202a}'..='\u{202e}' | '\u{2066}'..='\u{2069}' => {}
      '\t' | '\r' | '\n' | '\u{2800}' => text.push_char(' ')
      else => text.push_char(c)
    }
  }

  text
}

// Returns what a reader sees of a name in the timetable, which leaves out invisible characters and
// extra spaces. Names are compared by this.
pub fn as_seen(name: Str) -> Text {
  printed = unicode.format_table([[for_printing(name)]], [])
  visible = unicode.split_where(printed, unicode.is_default_ignorable).join("")
  unicode.nfc(unicode.words(visible).join(" "))
}
