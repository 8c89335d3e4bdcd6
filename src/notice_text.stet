// Finds the reroutes in the text of a notice, among the prose around them.
//
//     Reroute W1: A B C
//     Reroute W2: A, M,
//     C
//
// Mail programs wrap long lines, so a path runs on to a blank line, a quote, a signature or the
// next reroute. Whatever is in doubt fails, since half of a notice must never be applied.
import unicode
import ./board { Change, Changes, Route }
import ./thread { Role }

pub type Mistake =
  | malformed(line_number: Int)
  | too_few_pegs(Text)
  | repeated_wire(Text)
  | below_earlier_message(line_number: Int)
  | quoted_reroute(line_number: Int)

// A reroute whose path may go on in the next line. `start` is the index of its first line.
type Draft { start: Size, wire: Text, pegs: List<Text> }

// HTML editors leave no-break spaces in the plain text, so any of Unicode's spaces ends a word.
fn words_of(line: Str) -> List<Text> {
  claim never panics

  var spaced = ""
  for char in line.chars {
    spaced.push_char(if char.is_space() or char == ',' { ' ' } else { char })
  }

  spaced.words().map(word => Text(word))
}

fn is_keyword(word: Str) -> Bool { word.trim_suffix(":").equals_no_case_ascii("reroute") }

// Whether a reroute begins in the middle of a line, as in "1. Reroute W1: A B". This also takes in
// a few lines that `looks_like_reroute` doesn't, such as one that has lost its wire's name.
fn hides_reroute(words: [Text]) -> Bool {
  for at in 1..words.size - 2 {
    if is_keyword(words[at]) and words[at + 1].ends_with(":") { return true }
  }

  false
}

fn is_letter_or_digit(char: Char) -> Bool { unicode.is_letter(char) or unicode.is_digit(char) }

fn is_mark(char: Char) -> Bool { not is_letter_or_digit(char) and not char.is_space() }

fn skip(text: Str, is_skipped: fn(Char) -> Bool) -> Str {
  unicode.split_prefix_where(text, is_skipped).1
}

// If the text begins with a reroute's three parts, returns what follows the colon.
fn after_parts(lower: Str) -> Str? {
  after_keyword = try (lower.strip_prefix("reroute") else lower.strip_prefix("re-route"))
  (space, rest) = unicode.split_prefix_where(skip(after_keyword, is_mark), char => char.is_space())
  if space.is_empty() { return none }

  // A name may hold marks and colons, or be nothing else. So any colon will do that comes after the
  // first character, and before a second name's first letter or digit.
  name = skip(rest, char => not is_letter_or_digit(char))
  second_name = skip(skip(name, char => not char.is_space()), char => not is_letter_or_digit(char))
  end = rest.size - second_name.size
  after_colon = try rest[..end].trim_prefix(":").cut(':').1
  rest[end - after_colon.size..]
}

// Whether a line has "reroute" or "re-route", one name and a colon in a row, whatever marks are
// around them. It doesn't count if they only end a sentence, as in "Here's the reroute plan:".
fn looks_like_reroute(line: Str) -> Bool {
  if not line.has(':') { return false }
  lower = line.lower_ascii()
  var previous = ' '
  for (at, char) in unicode.char_indices(lower) {
    if not is_letter_or_digit(previous)
        and after_parts(lower[at..]) is some(after)
        and (after.chars.any(is_letter_or_digit) or not lower[..at].chars.any(unicode.is_letter)) {
      return true
    }

    previous = char
  }

  false
}

fn starts_reroute(words: [Text]) -> Bool { words.first() is some(first) and is_keyword(first) }

fn is_meant_as_reroute(line: Str, words: [Text]) -> Bool {
  starts_reroute(words) or hides_reroute(words) or looks_like_reroute(line)
}

fn ends_path(line: Str) -> Bool { line.is_empty() or line == "--" or line.starts_with(">") }

// Outlook draws this in any language.
const outlook_divider = "________________________________"

// Outlook's replies, and most forwards, repeat the earlier message below its header, with no ">".
fn starts_earlier_message(lines: [Str]) -> Bool {
  first = lines.first() else return false
  if first == "-----Original Message-----" or first == outlook_divider { return true }
  first.starts_with("From:")
    and lines.get(1) is some(second)
    and ["Sent:", "Date:", "Subject:"].any(name => second.starts_with(name))
}

fn lines_of(text: Str) -> List<Str> {
  text.trim_prefix("\u{feff}").lines().map(line => unicode.trim(line))
}

// Splits a line of format=flowed text into its quote marks and the rest.
fn split_marks(line: Str) -> (Str, Str) { unicode.split_prefix_where(line, char => char == '>') }

// Joins the lines that a mail program broke, in format=flowed (RFC 3676). It ends each with a
// space, which is part of the text unless `deletes_space` is set.
pub fn unwrap(text: Str, deletes_space: Bool) -> Text {
  sent = text.split('\n').map(line => line.trim_suffix("\r"))
  trimmed = sent.map(line => unicode.trim(line))

  // Some programs leave a space after a divider or a heading.
  stands_alone = List.filled_by(sent.size, at => {
    sent[at] == "-- "
      or unicode.trim(split_marks(sent[at]).1).is_empty()
      or starts_earlier_message(trimmed[at..])
  })

  var whole = "", first_piece = 0
  for at, piece in sent {
    (marks, stuffed) = split_marks(piece)
    line = stuffed.trim_prefix(" ")
    if at == first_piece { whole.add(marks) }
    if at + 1 < sent.size
        and line.ends_with(" ")
        and not stands_alone[at]
        and not stands_alone[at + 1]
        and split_marks(sent[at + 1]).0 == marks {
      whole.add(if deletes_space { line.trim_suffix(" ") } else { line })
      continue
    }

    whole.add(line)

    // Each piece of a quote counts in the line numbers, so it leaves an empty quote in its place.
    if not marks.is_empty() { whole.add("\n>".repeat(at - first_piece)) }
    if at + 1 < sent.size { whole.add("\n") }
    first_piece = at + 1
  }

  whole
}

// Counts the lines above any earlier message.
fn own_line_count(lines: [Str]) -> Size {
  claim result == lines.size or (result < lines.size and starts_earlier_message(lines[result..]))
  claim every at in 0..result { not starts_earlier_message(lines[at..]) }

  for at in 0..lines.size {
    if starts_earlier_message(lines[at..]) { return at }
  }

  lines.size
}

fn is_unquoted_reroute(line: Str) -> Bool { not line.starts_with(">") and looks_like_reroute(line) }

fn is_quoted_reroute(line: Str) -> Bool { line.starts_with(">") and looks_like_reroute(line) }

fn wire_named(words: [Text]) -> Str? { words.get(1)?.strip_suffix(":") }

fn find_drafts(lines: [Str]) -> List<Draft> {
  claim if fails mistake {
    mistake is :malformed(number) and lines.get(number - 1) is some(line) and is_malformed(line)
  }

  claim if succeeds {
    every i, draft in result {
      every earlier in result[..i] { earlier.start < draft.start }
    }
  }

  claim if succeeds {
    every line in lines {
      if is_unquoted_reroute(line) { is_first_line(line) }
    }
  }

  claim if succeeds {
    every draft in result { is_written_at(draft.start, lines, draft.wire, draft.pegs) }
  }

  claim if succeeds {
    every at, line in lines {
      if is_first_line(line) {
        any draft in result { draft.start == at }
      }
    }
  }

  var drafts = List<Draft>(), is_in_path = false
  for at, line in lines {
    invariant every done in lines[..at] {
      if is_unquoted_reroute(done) { is_first_line(done) }
    }

    invariant every i, draft in drafts {
      draft.start < at and every earlier in drafts[..i] { earlier.start < draft.start }
    }

    invariant every i, draft in drafts {
      if is_in_path and i == drafts.size - 1 {
        is_written_at(draft.start, lines, draft.wire, draft.pegs + wrapped_pegs(lines[at..]))
      } else {
        is_written_at(draft.start, lines, draft.wire, draft.pegs)
      }
    }

    if ends_path(line) {
      is_in_path = false
      continue
    }

    words = words_of(line)
    if starts_reroute(words) {
      wire = wire_named(words) else fail Mistake.malformed(at + 1)
      drafts.push(Draft { start: at, wire, pegs: copy words[2..] })
      is_in_path = true
    } else if is_meant_as_reroute(line, words) {
      fail Mistake.malformed(at + 1)
    } else if is_in_path {
      drafts[drafts.size - 1].pegs.append(words)
    }
  }

  drafts
}

pub fn parse(text: Str, role: Role) -> Changes {
  // No line that looks like a reroute is left out, unless it's quoted or in the earlier message
  // that a reply repeats.
  claim if succeeds {
    every at, line in lines_of(text) {
      if is_unquoted_reroute(line)
          and not (role is :reply and is_in_earlier_message(at, lines_of(text))) {
        wire_named(words_of(line)) is some(wire) and result.has(wire)
      }
    }
  }

  // Only a reply can pass for having no reroutes when a line looks like one.
  claim if succeeds {
    if result.is_empty() and role is not :reply { not shows_reroute(text) }
  }

  // A forward is never accepted without the reroutes that it quotes.
  claim if succeeds and role is :forward {
    every line in lines_of(text) { not is_quoted_reroute(line) }
  }

  // Each reroute above any earlier message is kept with exactly its pegs, and there are no others.
  claim if succeeds { are_written_in(own_lines(lines_of(text)), result) }

  // A text is only refused for a mistake that it really has.
  claim if fails mistake { has_mistake(lines_of(text), mistake, role) }

  lines = lines_of(text)
  own_count = own_line_count(lines)
  var changes: Changes = Map()
  drafts = find_drafts(lines[..own_count])
  for at, draft in drafts {
    invariant every done in drafts[..at] { changes.get(done.wire)?.path == done.pegs }
    invariant every wire, change in changes {
      any done in drafts[..at] { done.wire == wire and change == Change { path: done.pegs } }
    }

    if changes.has(draft.wire) { fail Mistake.repeated_wire(draft.wire) }
    path = Route.of(draft.pegs) else fail Mistake.too_few_pegs(draft.wire)
    changes[draft.wire] = Change { path }
  }

  // Nobody can tell a forward from a notice that has a heading or a ruled line of its own.
  if role is not :reply and lines[own_count..].find_where(is_unquoted_reroute) is some(at) {
    fail Mistake.below_earlier_message(own_count + at + 1)
  }

  may_quote = role is :reply or (role is :fresh and not changes.is_empty())
  if not may_quote and lines.find_where(is_quoted_reroute) is some(at) {
    fail Mistake.quoted_reroute(at + 1)
  }

  changes
}

// Whether any line looks like a reroute, even in a quote or an earlier message.
pub fn shows_reroute(text: Str) -> Bool { lines_of(text).any(line => looks_like_reroute(line)) }

// The words of all that's meant as a reroute, even in a text that `parse` refuses.
pub fn wording(text: Str) -> List<Text> { wording_of(lines_of(text)) }

pub fn wording_with_quotes(text: Str) -> List<Text> {
  wording_of(lines_of(text).map(line => skip(line, char => char == '>' or char.is_space())))
}

fn wording_of(lines: [Str]) -> List<Text> {
  var kept = List<Text>(), is_in_path = false
  for at, line in lines {
    words = words_of(line)
    if starts_earlier_message(lines[at..]) { is_in_path = false }
    if ends_path(line) {
      is_in_path = false
    } else if is_in_path or is_meant_as_reroute(line, words) {
      kept.append(words)
      is_in_path = true
    }
  }

  kept
}

// The rest of this file defines the terms that the claims use.

// A quote, a blank line or a signature's dashes. None of its words is ever a wire or a peg.
spec fn is_skipped_line(line: Str) -> Bool { line.starts_with(">") or line == "" or line == "--" }

// Whether a reroute starts on this line.
spec fn is_first_line(line: Str) -> Bool {
  not is_skipped_line(line) and starts_reroute(words_of(line))
}

// The words that these lines add to a path that has wrapped onto them.
spec fn wrapped_pegs(lines: [Str]) -> [Text] {
  line = lines.first() else return []
  if is_skipped_line(line) or is_first_line(line) {
    []
  } else {
    words_of(line) + wrapped_pegs(lines[1..])
  }
}

// Whether a reroute of this wire starts on this line, and has exactly these pegs.
spec fn is_written_at(at: Int, lines: [Str], wire: Text, pegs: [Text]) -> Bool {
  line = lines.get(at) else return false
  words = words_of(line)
  is_first_line(line)
    and words.size >= 2
    and wire_named(words) == wire
    and pegs == words[2..] + wrapped_pegs(lines[at + 1..])
}

spec fn is_malformed(line: Str) -> Bool {
  words = words_of(line)
  if is_first_line(line) {
    wire_named(words) is none
  } else {
    not is_skipped_line(line) and is_meant_as_reroute(line, words)
  }
}

spec fn is_in_earlier_message(at: Int, lines: [Str]) -> Bool {
  any start in 0..lines.size { start <= at and starts_earlier_message(lines[start..]) }
}

spec fn own_lines(lines: [Str]) -> [Str] { lines[..own_line_count(lines)] }

spec fn are_written_in(lines: [Str], changes: Changes) -> Bool {
  (every wire, change in changes {
    change.recut is none
      and change.path is some(path)
      and any at in 0..lines.size { is_written_at(at, lines, wire, path) }
  })
    and every at, line in lines {
      if is_first_line(line) {
        any wire, change in changes {
          change.path is some(path) and is_written_at(at, lines, wire, path)
        }
      }
    }
}

spec fn names_wire(line: Str, wire: Text) -> Bool {
  is_first_line(line) and wire_named(words_of(line)) == wire
}

spec fn has_mistake(lines: [Str], mistake: Mistake, role: Role) -> Bool {
  own = own_lines(lines)
  match mistake {
    :malformed(number) => own.get(number - 1) is some(line) and is_malformed(line)
    :too_few_pegs(wire) => any at, line in own {
      names_wire(line, wire) and words_of(line).size - 2 + wrapped_pegs(own[at + 1..]).size < 2
    }
    :repeated_wire(wire) => any at, line in own {
      names_wire(line, wire) and any earlier in own[..at] { names_wire(earlier, wire) }
    }
    :below_earlier_message(number) => role is not :reply
      and number > own.size
      and lines.get(number - 1) is some(line)
      and is_unquoted_reroute(line)
    :quoted_reroute(number) => lines.get(number - 1) is some(line)
      and is_quoted_reroute(line)
      and (every earlier in lines[..number - 1] { not is_quoted_reroute(earlier) })
      and (role is :forward or (role is :fresh and every above in own { not is_first_line(above) }))
  }
}
