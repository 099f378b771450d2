// Splits the text of a puzzle or a word list into lines.
import unicode

// Leaves out a byte-order mark, and the spaces around each line. A line ends at a line feed and any
// carriage returns before it, or at a carriage return alone.
pub fn trimmed(text: Str) -> List<Str> {
  text.trim_prefix("\u{feff}")
    .lines()
    .flat_map(line => line.trim_end_chars("\r").split('\r').map(part => unicode.trim(part)))
}

expect trimmed("\u{feff}a \r\n\r\n b") == ["a", "", "b"]
