// Tells the lines that have to do with a change from prose. There are two tests of a line:
//
// - `line_looks_like` is README.md's "looks like a reroute". It's used wherever a change mustn't
//   pass unnoticed, which includes quotes, earlier messages and attachments.
// - `must_be_read_as` is wider, and is for a message's own lines. One that passes it is either a
//   good change or a mistake.
import unicode
import ./text_lines { lines_of }

// A case's name is its keyword. Both spellings have the stem in them.
pub table ChangeKind | hyphenated: Str | stem: Str {
  reroute            | "re-route"      | "route"
  recut              | "re-cut"        | "cut"
}

// HTML editors leave no-break spaces in the plain text, so any of Unicode's spaces ends a word.
pub fn words_in_line(line: Str) -> List<Text> {
  claim never panics

  var spaced = ""
  for char in line.chars {
    spaced.push_char(if char.is_space() or char == ',' { ' ' } else { char })
  }

  spaced.words().map(word => Text(word))
}

fn is_keyword(kind: ChangeKind, word: Str) -> Bool {
  word.trim_suffix(":").equals_no_case_ascii(kind.name)
}

// Whether a change begins in the middle of a line, as in "1. Reroute W1: A B". This also takes in a
// few lines that `line_looks_like` doesn't, such as one that has lost its wire's name.
fn has_keyword_mid_line(kind: ChangeKind, words: [Text]) -> Bool {
  for at in 1..words.size - 2 {
    if is_keyword(kind, words[at]) and words[at + 1].ends_with(":") { return true }
  }

  false
}

fn is_letter_or_digit(char: Char) -> Bool { unicode.is_letter(char) or unicode.is_digit(char) }

fn is_mark(char: Char) -> Bool { not is_letter_or_digit(char) and not char.is_space() }

pub fn skip(text: Str, is_skipped: fn(Char) -> Bool) -> Str {
  unicode.split_prefix_where(text, is_skipped).1
}

// If the text begins with a change's three parts, returns what follows the colon.
fn after_parts(kind: ChangeKind, lower: Str) -> Str? {
  after_keyword = try (lower.strip_prefix(kind.name) else lower.strip_prefix(kind.hyphenated))
  (space, rest) = unicode.split_prefix_where(skip(after_keyword, is_mark), char => char.is_space())
  if space.is_empty() { return none }

  // A name may hold marks and colons, or be nothing else. So any colon will do that comes after the
  // first character, and before a second name's first letter or digit.
  name = skip(rest, char => not is_letter_or_digit(char))
  second_name = skip(skip(name, char => not char.is_space()), char => not is_letter_or_digit(char))
  end = rest.size - second_name.size
  after_colon = try rest[..end].trim_prefix(":").cut(':').1
  rest[end - after_colon.size..]
}

// Whether a line has the keyword, one name and a colon in a row, whatever marks are around them. It
// doesn't count if they only end a sentence, as in "Here's the reroute plan:".
pub fn line_looks_like(kind: ChangeKind, line: Str) -> Bool {
  if not line.has(':') { return false }
  lower = line.lower_ascii()
  if not lower.contains(kind.stem) { return false }
  var previous = ' '
  for (at, char) in unicode.char_indices(lower) {
    if not is_letter_or_digit(previous)
        and after_parts(kind, lower[at..]) is some(after)
        and (after.chars.any(is_letter_or_digit) or not lower[..at].chars.any(unicode.is_letter)) {
      return true
    }

    previous = char
  }

  false
}

// A line that looks like both is taken for a reroute, since a reason only says "recut" if no
// reroute is at fault.
pub fn kind_it_looks_like(line: Str) -> ChangeKind? {
  claim (result == :reroute) == line_looks_like(:reroute, line)
  claim (result is not none) == (line_looks_like(:reroute, line) or line_looks_like(:recut, line))

  if line_looks_like(:reroute, line) {
    :reroute
  } else if line_looks_like(:recut, line) {
    :recut
  } else {
    none
  }
}

pub fn starts_with_keyword(kind: ChangeKind, words: [Text]) -> Bool {
  words.first() is some(first) and is_keyword(kind, first)
}

pub fn must_be_read_as(kind: ChangeKind, line: Str, words: [Text]) -> Bool {
  starts_with_keyword(kind, words)
    or has_keyword_mid_line(kind, words)
    or line_looks_like(kind, line)
}

pub fn is_resubmit(line: Str) -> Bool { line.equals_no_case_ascii("resubmit:") }

fn ends_path(line: Str) -> Bool {
  line.is_empty() or line == "--" or line.starts_with(">") or is_resubmit(line)
}

// Whether any line looks like this kind of change, even in a quote or an earlier message.
pub fn any_line_looks_like(kind: ChangeKind, text: Str) -> Bool {
  lines_of(text).any(line => line_looks_like(kind, line))
}

pub fn any_line_looks_like_change(text: Str) -> Bool {
  lines_of(text).any(line => kind_it_looks_like(line) is not none)
}

// What a line adds to the changes in a text, with its words.
pub type Piece =
  | first_line(ChangeKind, words: List<Text>)  // It must be read as this kind of change.
  | more_pegs(words: List<Text>)
  | resubmit
  | nothing

// Goes down a text a line at a time, and follows each path onto the lines that it wraps to.
pub type Walk { pub readonly is_in_path: Bool }

pub fn Walk.new() -> Walk { Walk { is_in_path: false } }

pub fn Walk.end_path(edit self) { @is_in_path = false }

pub fn Walk.step(edit self, line: Str) -> Piece {
  if ends_path(line) {
    @end_path()
    return if is_resubmit(line) { :resubmit } else { :nothing }
  }

  words = words_in_line(line)
  if must_be_read_as(:reroute, line, words) {
    @is_in_path = true
    :first_line(:reroute, words)
  } else if must_be_read_as(:recut, line, words) {
    @end_path()
    :first_line(:recut, words)
  } else if @is_in_path {
    :more_pegs(words)
  } else {
    :nothing
  }
}
