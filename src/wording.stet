// Gathers the words of a text's changes without parsing them, so that two texts can be compared
// even if they have mistakes.
import ./change_lines {
  any_line_looks_like_change, ends_path, is_resubmit, must_be_read_as, skip, words_in_line,
}
import ./text_lines { lines_of, own_line_count, starts_earlier_message }

// Whether any line is meant as a change, looks like one, resubmits or starts an earlier message.
pub fn has_line_that_matters(text: Str) -> Bool {
  lines = lines_of(text)
  any_line_looks_like_change(text)
    or not wording_of(lines).is_empty()
    or own_line_count(lines) < lines.size
}

// The words of all that's meant as a change, even in a text that `parse` refuses.
pub fn unquoted(text: Str) -> List<Text> { wording_of(lines_of(text)) }

pub fn with_quotes(text: Str) -> List<Text> {
  wording_of(lines_of(text).map(line => skip(line, char => char == '>' or char.is_space())))
}

fn wording_of(lines: [Str]) -> List<Text> {
  var kept = List<Text>(), is_in_path = false
  for at, line in lines {
    words = words_in_line(line)
    if starts_earlier_message(lines[at..]) { is_in_path = false }
    if ends_path(line) {
      if is_resubmit(line) { kept.append(words) }
      is_in_path = false
    } else if must_be_read_as(:reroute, line, words) {
      kept.append(words)
      is_in_path = true
    } else if must_be_read_as(:recut, line, words) {
      kept.append(words)
      is_in_path = false
    } else if is_in_path {
      kept.append(words)
    }
  }

  kept
}
