// Splits a text into lines, and finds where it starts to repeat an earlier message.
import unicode

// Outlook draws this in any language.
pub const outlook_divider = "________________________________"

// Outlook's replies, and most forwards, repeat the earlier message below its header, with no ">".
pub fn starts_earlier_message(lines: [Str]) -> Bool {
  first = lines.first() else return false
  if first == "-----Original Message-----" or first == outlook_divider { return true }
  first.starts_with("From:")
    and lines.get(1) is some(second)
    and ["Sent:", "Date:", "Subject:"].any(name => second.starts_with(name))
}

pub fn lines_of(text: Str) -> List<Str> {
  text.trim_prefix("\u{feff}").lines().map(line => unicode.trim(line))
}

// Counts the lines above any earlier message.
pub fn own_line_count(lines: [Str]) -> Size {
  claim result == lines.size or (result < lines.size and starts_earlier_message(lines[result..]))
  claim every at in 0..result { not starts_earlier_message(lines[at..]) }

  for at in 0..lines.size {
    if starts_earlier_message(lines[at..]) { return at }
  }

  lines.size
}
