// Puts text that was sent as format=flowed back into the lines that were typed.
import unicode
import ./text_lines { starts_earlier_message }

// Splits a line of format=flowed text into its quote marks and the rest.
fn split_marks(line: Str) -> (Str, Str) { unicode.split_prefix_where(line, char => char == '>') }

// Joins the lines that a mail program broke, in format=flowed (RFC 3676). It ends each with a
// space, which is part of the text unless `deletes_space` is set.
pub fn unwrap(text: Str, deletes_space: Bool) -> Text {
  sent = text.split('\n').map(line => line.trim_suffix("\r"))
  trimmed = sent.map(line => unicode.trim(line))

  // Some programs leave a space after a divider or a heading.
  stands_alone = List.filled_by(sent.size, at => {
    sent[at] == "-- "
      or unicode.trim(split_marks(sent[at]).1).is_empty()
      or starts_earlier_message(trimmed[at..])
  })

  var whole = "", first_piece = 0
  for at, piece in sent {
    (marks, stuffed) = split_marks(piece)
    line = stuffed.trim_prefix(" ")
    if at == first_piece { whole.add(marks) }
    if at + 1 < sent.size
        and line.ends_with(" ")
        and not stands_alone[at]
        and not stands_alone[at + 1]
        and split_marks(sent[at + 1]).0 == marks {
      whole.add(if deletes_space { line.trim_suffix(" ") } else { line })
      continue
    }

    whole.add(line)

    // Each piece of a quote counts in the line numbers, so it leaves an empty quote in its place.
    if not marks.is_empty() { whole.add("\n>".repeat(at - first_piece)) }
    if at + 1 < sent.size { whole.add("\n") }
    first_piece = at + 1
  }

  whole
}
