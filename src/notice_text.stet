// Finds the reroutes and recuts in the text of a notice, among the prose around them.
//
//     Reroute W1: A B C
//     Reroute W2: A, M,
//     C
//     Recut W2: 503.5 mm +/- 2 mm
//
// Mail programs wrap long lines, so a path runs on to a blank line, a quote, a signature,
// "Resubmit:" or the next change. Whatever is in doubt fails, since half of a notice must never be
// applied.
import unicode
import ./board { Change, Changes, Recut, Route }
import ./geometry { Extent, Millimetres }
import ./thread { Role }

// A case's name is its keyword. Both spellings have the stem in them.
pub table ChangeKind | hyphenated: Str | stem: Str {
  reroute            | "re-route"      | "route"
  recut              | "re-cut"        | "cut"
}

// What a message asks for itself, and whether it has a line that takes over an earlier notice.
pub data Request { changes: Changes, resubmits: Bool = false }

pub fn Request.is_empty(self) -> Bool { @changes.is_empty() and not @resubmits }

pub type Mistake =
  | malformed(ChangeKind, line_number: Int)
  | too_few_pegs(Text)
  | repeated_wire(ChangeKind, Text)
  | below_earlier_message(ChangeKind, line_number: Int)
  | quoted(ChangeKind, line_number: Int)

// A recut, or else a reroute whose path may go on in the next line. `start` is the index of its
// first line.
type Draft { start: Size, wire: Text, pegs: List<Text> = [], recut: Recut? = none }

// HTML editors leave no-break spaces in the plain text, so any of Unicode's spaces ends a word.
fn words_in_line(line: Str) -> List<Text> {
  claim never panics

  var spaced = ""
  for char in line.chars {
    spaced.push_char(if char.is_space() or char == ',' { ' ' } else { char })
  }

  spaced.words().map(word => Text(word))
}

fn is_keyword(kind: ChangeKind, word: Str) -> Bool {
  word.trim_suffix(":").equals_no_case_ascii(kind.name)
}

// Whether a change begins in the middle of a line, as in "1. Reroute W1: A B". This also takes in a
// few lines that `looks_like` doesn't, such as one that has lost its wire's name.
fn hides(kind: ChangeKind, words: [Text]) -> Bool {
  for at in 1..words.size - 2 {
    if is_keyword(kind, words[at]) and words[at + 1].ends_with(":") { return true }
  }

  false
}

fn is_letter_or_digit(char: Char) -> Bool { unicode.is_letter(char) or unicode.is_digit(char) }

fn is_mark(char: Char) -> Bool { not is_letter_or_digit(char) and not char.is_space() }

fn skip(text: Str, is_skipped: fn(Char) -> Bool) -> Str {
  unicode.split_prefix_where(text, is_skipped).1
}

// If the text begins with a change's three parts, returns what follows the colon.
fn after_parts(kind: ChangeKind, lower: Str) -> Str? {
  after_keyword = try (lower.strip_prefix(kind.name) else lower.strip_prefix(kind.hyphenated))
  (space, rest) = unicode.split_prefix_where(skip(after_keyword, is_mark), char => char.is_space())
  if space.is_empty() { return none }

  // A name may hold marks and colons, or be nothing else. So any colon will do that comes after the
  // first character, and before a second name's first letter or digit.
  name = skip(rest, char => not is_letter_or_digit(char))
  second_name = skip(skip(name, char => not char.is_space()), char => not is_letter_or_digit(char))
  end = rest.size - second_name.size
  after_colon = try rest[..end].trim_prefix(":").cut(':').1
  rest[end - after_colon.size..]
}

// Whether a line has the keyword, one name and a colon in a row, whatever marks are around them. It
// doesn't count if they only end a sentence, as in "Here's the reroute plan:".
fn looks_like(kind: ChangeKind, line: Str) -> Bool {
  if not line.has(':') { return false }
  lower = line.lower_ascii()
  if not lower.contains(kind.stem) { return false }
  var previous = ' '
  for (at, char) in unicode.char_indices(lower) {
    if not is_letter_or_digit(previous)
        and after_parts(kind, lower[at..]) is some(after)
        and (after.chars.any(is_letter_or_digit) or not lower[..at].chars.any(unicode.is_letter)) {
      return true
    }

    previous = char
  }

  false
}

// A reason only says "recut" if no reroute is at fault.
fn kind_shown(line: Str) -> ChangeKind? {
  claim (result == :reroute) == looks_like(:reroute, line)
  claim (result is not none) == (looks_like(:reroute, line) or looks_like(:recut, line))

  if looks_like(:reroute, line) {
    :reroute
  } else if looks_like(:recut, line) {
    :recut
  } else {
    none
  }
}

fn starts(kind: ChangeKind, words: [Text]) -> Bool {
  words.first() is some(first) and is_keyword(kind, first)
}

fn is_meant_as(kind: ChangeKind, line: Str, words: [Text]) -> Bool {
  starts(kind, words) or hides(kind, words) or looks_like(kind, line)
}

fn is_digits(text: Str) -> Bool {
  not text.is_empty() and text.bytes.all(byte => byte.is_digit())
}

// Reads "503.5" or "503.5 mm". A Decimal alone would also accept a sign, an exponent or "5.".
fn extent_in(text: Str) -> Extent? {
  number = text.trim().trim_suffix("mm").trim()
  (whole, places) = number.cut('.')
  if not is_digits(whole) { return none }
  if places is some(digits) and not (is_digits(digits) and digits.size <= 3) { return none }
  Extent.of(try Millimetres.read(number))
}

// Reads what follows the wire's name in a recut.
fn recut_in(line: Str, words: [Text]) -> Recut? {
  // The words have lost their commas, and ",5" mustn't be read as 5.
  if words.size < 2 or (try line.cut_last(':').1).has(',') { return none }
  numbers = words[2..].join(" ").replace("±", "+/-")
  (length, given) = numbers.cut_text("+/-")
  cut = try extent_in(length)
  tolerance = given else return Recut { cut }
  Recut { cut, tolerance: try extent_in(tolerance) }
}

fn is_resubmit(line: Str) -> Bool { line.equals_no_case_ascii("resubmit:") }

fn ends_path(line: Str) -> Bool {
  line.is_empty() or line == "--" or line.starts_with(">") or is_resubmit(line)
}

// Outlook draws this in any language.
const outlook_divider = "________________________________"

// Outlook's replies, and most forwards, repeat the earlier message below its header, with no ">".
fn starts_earlier_message(lines: [Str]) -> Bool {
  first = lines.first() else return false
  if first == "-----Original Message-----" or first == outlook_divider { return true }
  first.starts_with("From:")
    and lines.get(1) is some(second)
    and ["Sent:", "Date:", "Subject:"].any(name => second.starts_with(name))
}

fn lines_of(text: Str) -> List<Str> {
  text.trim_prefix("\u{feff}").lines().map(line => unicode.trim(line))
}

// Splits a line of format=flowed text into its quote marks and the rest.
fn split_marks(line: Str) -> (Str, Str) { unicode.split_prefix_where(line, char => char == '>') }

// Joins the lines that a mail program broke, in format=flowed (RFC 3676). It ends each with a
// space, which is part of the text unless `deletes_space` is set.
pub fn unwrap(text: Str, deletes_space: Bool) -> Text {
  sent = text.split('\n').map(line => line.trim_suffix("\r"))
  trimmed = sent.map(line => unicode.trim(line))

  // Some programs leave a space after a divider or a heading.
  stands_alone = List.filled_by(sent.size, at => {
    sent[at] == "-- "
      or unicode.trim(split_marks(sent[at]).1).is_empty()
      or starts_earlier_message(trimmed[at..])
  })

  var whole = "", first_piece = 0
  for at, piece in sent {
    (marks, stuffed) = split_marks(piece)
    line = stuffed.trim_prefix(" ")
    if at == first_piece { whole.add(marks) }
    if at + 1 < sent.size
        and line.ends_with(" ")
        and not stands_alone[at]
        and not stands_alone[at + 1]
        and split_marks(sent[at + 1]).0 == marks {
      whole.add(if deletes_space { line.trim_suffix(" ") } else { line })
      continue
    }

    whole.add(line)

    // Each piece of a quote counts in the line numbers, so it leaves an empty quote in its place.
    if not marks.is_empty() { whole.add("\n>".repeat(at - first_piece)) }
    if at + 1 < sent.size { whole.add("\n") }
    first_piece = at + 1
  }

  whole
}

// Counts the lines above any earlier message.
fn own_line_count(lines: [Str]) -> Size {
  claim result == lines.size or (result < lines.size and starts_earlier_message(lines[result..]))
  claim every at in 0..result { not starts_earlier_message(lines[at..]) }

  for at in 0..lines.size {
    if starts_earlier_message(lines[at..]) { return at }
  }

  lines.size
}

fn is_unquoted_change(line: Str) -> Bool {
  not line.starts_with(">") and kind_shown(line) is not none
}

fn is_quoted_change(line: Str) -> Bool { line.starts_with(">") and kind_shown(line) is not none }

fn wire_named(words: [Text]) -> Str? { words.get(1)?.strip_suffix(":") }

// Returns the change that starts on a line, or none if the line is prose or more of a path.
fn draft_at(at: Size, line: Str, words: [Text]) -> Draft? {
  var draft: Draft? = none
  if is_meant_as(:reroute, line, words) {
    if not starts(:reroute, words) { fail Mistake.malformed(:reroute, at + 1) }
    wire = wire_named(words) else fail Mistake.malformed(:reroute, at + 1)
    draft = Draft { start: at, wire, pegs: copy words[2..] }
  }

  if is_meant_as(:recut, line, words) {
    if not starts(:recut, words) { fail Mistake.malformed(:recut, at + 1) }
    wire = wire_named(words) else fail Mistake.malformed(:recut, at + 1)
    recut = recut_in(line, words) else fail Mistake.malformed(:recut, at + 1)
    draft = Draft { start: at, wire, recut }
  }

  draft
}

fn find_drafts(lines: [Str]) -> List<Draft> {
  claim if fails mistake {
    mistake is :malformed(kind, number)
      and lines.get(number - 1) is some(line)
      and is_malformed(kind, line)
  }

  claim if succeeds {
    every i, draft in result {
      every earlier in result[..i] { earlier.start < draft.start }
    }
  }

  claim if succeeds {
    every line in lines {
      not is_malformed(:reroute, line) and not is_malformed(:recut, line)
    }
  }

  claim if succeeds {
    every draft in result { is_drafted(draft, lines) }
  }

  claim if succeeds {
    every at, line in lines {
      if is_first_line(:reroute, line) or is_first_line(:recut, line) {
        any draft in result { draft.start == at }
      }
    }
  }

  var drafts = List<Draft>(), is_in_path = false
  for at, line in lines {
    invariant every done in lines[..at] {
      not is_malformed(:reroute, done) and not is_malformed(:recut, done)
    }

    invariant every i, draft in drafts {
      draft.start < at and every earlier in drafts[..i] { earlier.start < draft.start }
    }

    invariant every i, draft in drafts {
      if is_in_path and i == drafts.size - 1 {
        draft.recut is none
          and is_written_at(draft.start, lines, draft.wire, draft.pegs + wrapped_pegs(lines[at..]))
      } else {
        is_drafted(draft, lines)
      }
    }

    if ends_path(line) {
      is_in_path = false
      continue
    }

    words = words_in_line(line)
    if draft_at(at, line, words) is some(draft) {
      is_in_path = draft.recut is none
      drafts.push(draft)
    } else if is_in_path {
      drafts[drafts.size - 1].pegs.append(words)
    }
  }

  drafts
}

// Puts each wire's reroute and recut together.
fn changes_in(lines: [Str]) -> Changes {
  claim if succeeds { are_written_in(lines, result) }
  claim if succeeds {
    every line in lines {
      not is_malformed(:reroute, line) and not is_malformed(:recut, line)
    }
  }

  claim if fails mistake { has_own_mistake(lines, mistake) }

  var changes: Changes = Map()
  drafts = find_drafts(lines)
  for at, draft in drafts {
    invariant every done in drafts[..at] {
      if done.recut is some(recut) {
        changes.get(done.wire)?.recut == recut
      } else {
        changes.get(done.wire)?.path == done.pegs
      }
    }

    invariant every _, change in changes { change.path is not none or change.recut is not none }
    invariant every wire, change in changes {
      if change.path is some(path) {
        any done in drafts[..at] {
          done.wire == wire and done.recut is none and done.pegs == path
        }
      }
    }

    invariant every wire, change in changes {
      if change.recut is some(recut) {
        any done in drafts[..at] { done.wire == wire and done.recut == recut }
      }
    }

    edit change = changes.get_or_insert(draft.wire, Change {})
    if draft.recut is some(recut) {
      if change.recut is not none { fail Mistake.repeated_wire(:recut, draft.wire) }
      change.recut = recut
    } else {
      if change.path is not none { fail Mistake.repeated_wire(:reroute, draft.wire) }
      change.path = Route.of(draft.pegs) else fail Mistake.too_few_pegs(draft.wire)
    }
  }

  changes
}

pub fn parse(text: Str, role: Role) -> Request {
  // No line that looks like a change is left out, unless it's quoted or in the earlier message that
  // a reply repeats.
  claim if succeeds {
    every at, line in lines_of(text) {
      if is_unquoted_change(line)
          and not (role is :reply and is_in_earlier_message(at, lines_of(text))) {
        every kind: ChangeKind {
          if looks_like(kind, line) {
            wire_named(words_in_line(line)) is some(wire) and has_change(kind, wire, result.changes)
          }
        }
      }
    }
  }

  // Only a reply can pass for having no changes when a line looks like a change.
  claim if succeeds {
    if result.is_empty() and role is not :reply { not shows_change(text) }
  }

  // A forward is never accepted without the changes that it quotes.
  claim if succeeds and role is :forward {
    every line in lines_of(text) { not is_quoted_change(line) }
  }

  // Each change above any earlier message is kept exactly as it's written, and there are no others.
  claim if succeeds { are_written_in(own_lines(lines_of(text)), result.changes) }
  claim if succeeds {
    result.resubmits == any line in own_lines(lines_of(text)) { is_resubmit(line) }
  }

  // A text is only refused for a mistake that it really has.
  claim if fails mistake { has_mistake(lines_of(text), mistake, role) }

  lines = lines_of(text)
  own_count = own_line_count(lines)
  own = lines[..own_count]
  request = Request { changes: changes_in(own), resubmits: own.any(is_resubmit) }
  prove every at, line in own {
    every kind: ChangeKind {
      if not line.starts_with(">") and looks_like(kind, line) {
        wire_named(words_in_line(line)) is some(wire) and has_change(kind, wire, request.changes)
      }
    }
  } by {
    prove if is_resubmit(line) { line.lower_ascii() == "resubmit:" }
    prove if looks_like(kind, line) { not is_resubmit(line) }
    prove is_read_at(at, own, request.changes)
    prove not is_malformed(kind, line)
    prove if not line.starts_with(">") and looks_like(kind, line) { is_first_line(kind, line) }
    prove not (is_first_line(:reroute, line) and is_first_line(:recut, line))
  }

  // Nobody can tell a forward from a notice that has a heading or a ruled line of its own.
  if role is not :reply
      and lines[own_count..].find_where(is_unquoted_change) is some(at)
      and kind_shown(lines[own_count + at]) is some(kind) {
    fail Mistake.below_earlier_message(kind, own_count + at + 1)
  }

  may_quote = role is :reply or (role is :fresh and not request.is_empty())
  if not may_quote
      and lines.find_where(is_quoted_change) is some(at)
      and kind_shown(lines[at]) is some(kind) {
    fail Mistake.quoted(kind, at + 1)
  }

  request
}

// Whether any line looks like this kind of change, even in a quote or an earlier message.
pub fn shows(kind: ChangeKind, text: Str) -> Bool {
  lines_of(text).any(line => looks_like(kind, line))
}

pub fn shows_change(text: Str) -> Bool { lines_of(text).any(line => kind_shown(line) is not none) }

// Whether any line is meant as a change, looks like one, resubmits or starts an earlier message.
pub fn has_line_that_matters(text: Str) -> Bool {
  lines = lines_of(text)
  shows_change(text) or not wording_of(lines).is_empty() or own_line_count(lines) < lines.size
}

// The words of all that's meant as a change, even in a text that `parse` refuses.
pub fn wording(text: Str) -> List<Text> { wording_of(lines_of(text)) }

pub fn wording_with_quotes(text: Str) -> List<Text> {
  wording_of(lines_of(text).map(line => skip(line, char => char == '>' or char.is_space())))
}

fn wording_of(lines: [Str]) -> List<Text> {
  var kept = List<Text>(), is_in_path = false
  for at, line in lines {
    words = words_in_line(line)
    if starts_earlier_message(lines[at..]) { is_in_path = false }
    if ends_path(line) {
      if is_resubmit(line) { kept.append(words) }
      is_in_path = false
    } else if is_meant_as(:reroute, line, words) {
      kept.append(words)
      is_in_path = true
    } else if is_meant_as(:recut, line, words) {
      kept.append(words)
      is_in_path = false
    } else if is_in_path {
      kept.append(words)
    }
  }

  kept
}

// The rest of this file defines the terms that the claims use.

// A quote, a blank line, a signature's dashes or "Resubmit:". None of its words is ever part of a
// change.
spec fn is_skipped_line(line: Str) -> Bool {
  line.starts_with(">") or line == "" or line == "--" or is_resubmit(line)
}

// Whether a change of this kind starts on this line.
spec fn is_first_line(kind: ChangeKind, line: Str) -> Bool {
  not is_skipped_line(line) and starts(kind, words_in_line(line))
}

spec fn names_wire(kind: ChangeKind, line: Str, wire: Text) -> Bool {
  is_first_line(kind, line) and wire_named(words_in_line(line)) == wire
}

// The words that these lines add to a path that has wrapped onto them.
spec fn wrapped_pegs(lines: [Str]) -> [Text] {
  line = lines.first() else return []
  if is_skipped_line(line) or starts_change(line) {
    []
  } else {
    words_in_line(line) + wrapped_pegs(lines[1..])
  }
}

// Whether a reroute of this wire starts on this line, and has exactly these pegs.
spec fn is_written_at(at: Int, lines: [Str], wire: Text, pegs: [Text]) -> Bool {
  line = lines.get(at) else return false
  words = words_in_line(line)
  names_wire(:reroute, line, wire)
    and words.size >= 2
    and pegs == words[2..] + wrapped_pegs(lines[at + 1..])
}

spec fn is_recut_at(at: Int, lines: [Str], wire: Text, recut: Recut) -> Bool {
  line = lines.get(at) else return false
  names_wire(:recut, line, wire) and recut_in(line, words_in_line(line)) == recut
}

spec fn is_drafted(draft: Draft, lines: [Str]) -> Bool {
  if draft.recut is some(recut) {
    is_recut_at(draft.start, lines, draft.wire, recut)
  } else {
    is_written_at(draft.start, lines, draft.wire, draft.pegs)
  }
}

spec fn is_malformed(kind: ChangeKind, line: Str) -> Bool {
  words = words_in_line(line)
  if is_first_line(kind, line) {
    wire_named(words) is none or (kind is :recut and recut_in(line, words) is none)
  } else {
    not is_skipped_line(line) and is_meant_as(kind, line, words)
  }
}

spec fn is_in_earlier_message(at: Int, lines: [Str]) -> Bool {
  any start in 0..lines.size { start <= at and starts_earlier_message(lines[start..]) }
}

spec fn own_lines(lines: [Str]) -> [Str] { lines[..own_line_count(lines)] }

spec fn has_change(kind: ChangeKind, wire: Text, changes: Changes) -> Bool {
  change = changes.get(wire) else return false
  if kind is :reroute { change.path is not none } else { change.recut is not none }
}

// Whether each part of a wire's change is written in these lines.
spec fn is_written_in(lines: [Str], wire: Text, change: Change) -> Bool {
  (change.path is not none or change.recut is not none)
    and (if change.path is some(path) {
      any at in 0..lines.size { is_written_at(at, lines, wire, path) }
    } else {
      true
    })
    and if change.recut is some(recut) {
      any at in 0..lines.size { is_recut_at(at, lines, wire, recut) }
    } else {
      true
    }
}

// Whether the change that starts on this line, if any does, is among these just as it's written.
spec fn is_read_at(at: Int, lines: [Str], changes: Changes) -> Bool {
  line = lines.get(at) else return false
  if not is_first_line(:reroute, line) and not is_first_line(:recut, line) { return true }
  wire = wire_named(words_in_line(line)) else return false
  change = changes.get(wire) else return false
  if is_first_line(:reroute, line) {
    change.path is some(path) and is_written_at(at, lines, wire, path)
  } else {
    change.recut is some(recut) and is_recut_at(at, lines, wire, recut)
  }
}

spec fn are_written_in(lines: [Str], changes: Changes) -> Bool {
  (every wire, change in changes { is_written_in(lines, wire, change) })
    and every at in 0..lines.size { is_read_at(at, lines, changes) }
}

spec fn has_own_mistake(own: [Str], mistake: Mistake) -> Bool {
  match mistake {
    :malformed(kind, number) => own.get(number - 1) is some(line) and is_malformed(kind, line)
    :too_few_pegs(wire) => any at, line in own {
      names_wire(:reroute, line, wire)
        and words_in_line(line).size - 2 + wrapped_pegs(own[at + 1..]).size < 2
    }
    :repeated_wire(kind, wire) => any at, line in own {
      names_wire(kind, line, wire) and any earlier in own[..at] { names_wire(kind, earlier, wire) }
    }
    :below_earlier_message(_, _) | :quoted(_, _) => false
  }
}

spec fn has_mistake(lines: [Str], mistake: Mistake, role: Role) -> Bool {
  own = own_lines(lines)
  match mistake {
    :below_earlier_message(kind, number) => role is not :reply
      and number > own.size
      and lines.get(number - 1) is some(line)
      and not line.starts_with(">")
      and looks_like(kind, line)
    :quoted(kind, number) => lines.get(number - 1) is some(line)
      and line.starts_with(">")
      and looks_like(kind, line)
      and (every earlier in lines[..number - 1] { not is_quoted_change(earlier) })
      and (role is :forward
        or (role is :fresh
          and every above in own { not starts_change(above) and not is_resubmit(above) }))
    else => has_own_mistake(own, mistake)
  }
}

spec fn starts_change(line: Str) -> Bool {
  is_first_line(:reroute, line) or is_first_line(:recut, line)
}
