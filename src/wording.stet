// Gathers the words of a text's changes without parsing them, so that two texts can be compared
// even if they have mistakes.
import ./change_lines { Walk, skip, words_in_line }
import ./text_lines { lines_of, starts_earlier_message }

// The words of each line that must be read as a change, goes on with a path or says "Resubmit:".
pub fn unquoted(text: Str) -> List<Text> { of_lines(lines_of(text)) }

// The same, but a quoted line counts too.
pub fn with_quotes(text: Str) -> List<Text> {
  of_lines(lines_of(text).map(line => skip(line, char => char == '>' or char.is_space())))
}

pub fn of_lines(lines: [Str]) -> List<Text> {
  var kept = List<Text>(), walk = Walk()
  for at, line in lines {
    if starts_earlier_message(lines[at..]) { walk.end_path() }
    match take walk.step(line) {
      :first_line(_, words) | :more_pegs(words) => kept.append(words)
      :resubmit => kept.append(words_in_line(line))
      :nothing => {}
    }
  }

  kept
}
