import unicode
import ./fixtures { every_char }

test "only the characters that show make a name different" {
  set_time_limit(120s)
  for c in every_char() {
    // Other control characters show, since they print as U+FFFD.
    is_space = c is '\t' | '\r' | '\n' | '\u{2800}' or (c.is_space() and not c.is_unsafe_to_print())
    seen = as_seen("{c}A{c}{c}B{c}")
    expect (Int(c), seen == "AB", seen == "A B")
      == (Int(c), unicode.is_default_ignorable(c), is_space)
  }
}
