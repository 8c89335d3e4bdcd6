// Finds the reroutes and recuts in the text of a notice, among the prose around them.
//
//     Reroute W1: A B C
//     Reroute W2: A, M,
//     C
//     Recut W2: 503.5 mm +/- 2 mm
//
// Mail programs wrap long lines, so a path runs on to a blank line, a quote, a signature,
// "Resubmit:" or the next change. Whatever is in doubt fails, since half of a notice must never be
// applied.
import ./board { Change, Changes, Recut, Route }
import ./change_lines {
  ChangeKind, Walk, any_line_looks_like_change, is_resubmit, kind_it_looks_like, line_looks_like,
  must_be_read_as, starts_with_keyword, words_in_line,
}
import ./geometry { Extent, Millimetres }
import ./text_lines { lines_of, own_line_count, starts_earlier_message }
import ./thread { Role }

// What a message asks for itself, and whether it has a line that takes over an earlier notice.
pub data Request { changes: Changes, resubmits: Bool = false }

pub fn Request.is_empty(self) -> Bool { @changes.is_empty() and not @resubmits }

pub type Mistake =
  | malformed(ChangeKind, line_number: Int)
  | too_few_pegs(Text)
  | repeated_wire(ChangeKind, Text)
  | below_earlier_message(ChangeKind, line_number: Int)
  | quoted(ChangeKind, line_number: Int)

// A recut, or else a reroute whose path may go on in the next line. `start` is the index of its
// first line.
type Draft { start: Size, wire: Text, pegs: List<Text> = [], recut: Recut? = none }

fn is_digits(text: Str) -> Bool {
  not text.is_empty() and text.bytes.all(byte => byte.is_digit())
}

// Reads "503.5" or "503.5 mm". A Decimal alone would also accept a sign, an exponent or "5.".
fn extent_in(text: Str) -> Extent? {
  number = text.trim().trim_suffix("mm").trim()
  (whole, places) = number.cut('.')
  if not is_digits(whole) { return none }
  if places is some(digits) and not (is_digits(digits) and digits.size <= 3) { return none }
  Extent.of(try Millimetres.read(number))
}

// Reads what follows the wire's name in a recut.
fn recut_in(line: Str, words: [Text]) -> Recut? {
  // The words have lost their commas, and ",5" mustn't be read as 5.
  if words.size < 2 or (try line.cut_last(':').1).has(',') { return none }
  numbers = words[2..].join(" ").replace("±", "+/-")
  (length, given) = numbers.cut_text("+/-")
  cut = try extent_in(length)
  tolerance = given else return Recut { cut }
  Recut { cut, tolerance: try extent_in(tolerance) }
}

fn is_unquoted_change(line: Str) -> Bool {
  not line.starts_with(">") and kind_it_looks_like(line) is not none
}

fn is_quoted_change(line: Str) -> Bool {
  line.starts_with(">") and kind_it_looks_like(line) is not none
}

fn wire_named(words: [Text]) -> Str? { words.get(1)?.strip_suffix(":") }

// Reads a line that must be read as this kind of change.
fn draft_at(at: Size, kind: ChangeKind, line: Str, take words: List<Text>) -> Draft {
  if not starts_with_keyword(kind, words) { fail Mistake.malformed(kind, at + 1) }
  wire = wire_named(words) else fail Mistake.malformed(kind, at + 1)
  if kind is :recut {
    recut = recut_in(line, words) else fail Mistake.malformed(:recut, at + 1)
    return Draft { start: at, wire, recut }
  }

  // A line can't hold both.
  if must_be_read_as(:recut, line, words) { fail Mistake.malformed(:recut, at + 1) }
  Draft { start: at, wire, pegs: words.split_off(2) }
}

fn find_drafts(lines: [Str]) -> List<Draft> {
  claim if fails mistake {
    mistake is :malformed(kind, number)
      and lines.get(number - 1) is some(line)
      and is_malformed(kind, line)
  }

  claim if succeeds {
    every i, draft in result {
      every earlier in result[..i] { earlier.start < draft.start }
    }
  }

  claim if succeeds {
    every line in lines {
      not is_malformed(:reroute, line) and not is_malformed(:recut, line)
    }
  }

  claim if succeeds {
    every draft in result { is_drafted(draft, lines) }
  }

  claim if succeeds {
    every at, line in lines {
      if is_first_line(:reroute, line) or is_first_line(:recut, line) {
        any draft in result { draft.start == at }
      }
    }
  }

  var drafts = List<Draft>(), walk = Walk()
  for at, line in lines {
    invariant every done in lines[..at] {
      not is_malformed(:reroute, done) and not is_malformed(:recut, done)
    }

    invariant every i, draft in drafts {
      draft.start < at and every earlier in drafts[..i] { earlier.start < draft.start }
    }

    invariant every i, draft in drafts {
      if walk.is_in_path and i == drafts.size - 1 {
        draft.recut is none
          and is_written_at(draft.start, lines, draft.wire, draft.pegs + wrapped_pegs(lines[at..]))
      } else {
        is_drafted(draft, lines)
      }
    }

    match take walk.step(line) {
      :first_line(kind, words) => drafts.push(draft_at(at, kind, line, words))
      :more_pegs(words) => drafts[drafts.size - 1].pegs.append(words)
      :resubmit | :nothing => {}
    }
  }

  drafts
}

// Puts each wire's reroute and recut together.
fn changes_in(lines: [Str]) -> Changes {
  claim if succeeds { are_written_in(lines, result) }
  claim if succeeds {
    every line in lines {
      not is_malformed(:reroute, line) and not is_malformed(:recut, line)
    }
  }

  claim if fails mistake { has_own_mistake(lines, mistake) }

  var changes: Changes = Map()
  drafts = find_drafts(lines)
  for at, draft in drafts {
    invariant every done in drafts[..at] {
      if done.recut is some(recut) {
        changes.get(done.wire)?.recut == recut
      } else {
        changes.get(done.wire)?.path == done.pegs
      }
    }

    invariant every _, change in changes { change.path is not none or change.recut is not none }
    invariant every wire, change in changes {
      if change.path is some(path) {
        any done in drafts[..at] {
          done.wire == wire and done.recut is none and done.pegs == path
        }
      }
    }

    invariant every wire, change in changes {
      if change.recut is some(recut) {
        any done in drafts[..at] { done.wire == wire and done.recut == recut }
      }
    }

    edit change = changes.get_or_insert(draft.wire, Change {})
    if draft.recut is some(recut) {
      if change.recut is not none { fail Mistake.repeated_wire(:recut, draft.wire) }
      change.recut = recut
    } else {
      if change.path is not none { fail Mistake.repeated_wire(:reroute, draft.wire) }
      change.path = Route.of(draft.pegs) else fail Mistake.too_few_pegs(draft.wire)
    }
  }

  changes
}

pub fn parse(text: Str, role: Role) -> Request {
  // No line that looks like a change is left out, unless it's quoted or in the earlier message that
  // a reply repeats.
  claim if succeeds {
    every at, line in lines_of(text) {
      if is_unquoted_change(line)
          and not (role.is_reply and is_in_earlier_message(at, lines_of(text))) {
        every kind: ChangeKind {
          if line_looks_like(kind, line) {
            wire_named(words_in_line(line)) is some(wire) and has_change(kind, wire, result.changes)
          }
        }
      }
    }
  }

  // Only a reply can pass for having no changes when a line looks like a change.
  claim if succeeds {
    if result.is_empty() and not role.is_reply { not any_line_looks_like_change(text) }
  }

  // A forward is never accepted without the changes that it quotes.
  claim if succeeds and role is :forward {
    every line in lines_of(text) { not is_quoted_change(line) }
  }

  // Each change above any earlier message is kept exactly as it's written, and there are no others.
  claim if succeeds { are_written_in(own_lines(lines_of(text)), result.changes) }

  claim if succeeds {
    result.resubmits == any line in own_lines(lines_of(text)) { is_resubmit(line) }
  }

  // A text is only refused for a mistake that it really has.
  claim if fails mistake { has_mistake(lines_of(text), mistake, role) }

  lines = lines_of(text)
  own_count = own_line_count(lines)
  own = lines[..own_count]
  request = Request { changes: changes_in(own), resubmits: own.any(is_resubmit) }
  prove every at, line in own {
    every kind: ChangeKind {
      if not line.starts_with(">") and line_looks_like(kind, line) {
        wire_named(words_in_line(line)) is some(wire) and has_change(kind, wire, request.changes)
      }
    }
  } by {
    prove if is_resubmit(line) { line.lower_ascii() == "resubmit:" }
    prove if line_looks_like(kind, line) { not is_resubmit(line) }
    prove is_read_at(at, own, request.changes)
    prove not is_malformed(kind, line)
    prove if not line.starts_with(">") and line_looks_like(kind, line) { is_first_line(kind, line) }

    prove not (is_first_line(:reroute, line) and is_first_line(:recut, line))
  }

  // Nobody can tell a forward from a notice that has a heading or a ruled line of its own.
  if not role.is_reply
      and lines[own_count..].find_where(is_unquoted_change) is some(at)
      and kind_it_looks_like(lines[own_count + at]) is some(kind) {
    fail Mistake.below_earlier_message(kind, own_count + at + 1)
  }

  may_quote = role.is_reply or (role is not :forward and not request.is_empty())
  if not may_quote
      and lines.find_where(is_quoted_change) is some(at)
      and kind_it_looks_like(lines[at]) is some(kind) {
    fail Mistake.quoted(kind, at + 1)
  }

  request
}

// The rest of this file defines the terms that the claims use.

// A quote, a blank line, a signature's dashes or "Resubmit:". None of its words is ever part of a
// change.
spec fn is_skipped_line(line: Str) -> Bool {
  line.starts_with(">") or line == "" or line == "--" or is_resubmit(line)
}

// Whether a change of this kind starts on this line.
spec fn is_first_line(kind: ChangeKind, line: Str) -> Bool {
  not is_skipped_line(line) and starts_with_keyword(kind, words_in_line(line))
}

spec fn names_wire(kind: ChangeKind, line: Str, wire: Text) -> Bool {
  is_first_line(kind, line) and wire_named(words_in_line(line)) == wire
}

// The words that these lines add to a path that has wrapped onto them.
spec fn wrapped_pegs(lines: [Str]) -> [Text] {
  line = lines.first() else return []
  if is_skipped_line(line) or starts_change(line) {
    []
  } else {
    words_in_line(line) + wrapped_pegs(lines[1..])
  }
}

// Whether a reroute of this wire starts on this line, and has exactly these pegs.
spec fn is_written_at(at: Int, lines: [Str], wire: Text, pegs: [Text]) -> Bool {
  line = lines.get(at) else return false
  words = words_in_line(line)
  names_wire(:reroute, line, wire)
    and words.size >= 2
    and pegs == words[2..] + wrapped_pegs(lines[at + 1..])
}

spec fn is_recut_at(at: Int, lines: [Str], wire: Text, recut: Recut) -> Bool {
  line = lines.get(at) else return false
  names_wire(:recut, line, wire) and recut_in(line, words_in_line(line)) == recut
}

spec fn is_drafted(draft: Draft, lines: [Str]) -> Bool {
  if draft.recut is some(recut) {
    is_recut_at(draft.start, lines, draft.wire, recut)
  } else {
    is_written_at(draft.start, lines, draft.wire, draft.pegs)
  }
}

spec fn is_malformed(kind: ChangeKind, line: Str) -> Bool {
  words = words_in_line(line)
  if is_first_line(kind, line) {
    wire_named(words) is none or (kind is :recut and recut_in(line, words) is none)
  } else {
    not is_skipped_line(line) and must_be_read_as(kind, line, words)
  }
}

spec fn is_in_earlier_message(at: Int, lines: [Str]) -> Bool {
  any start in 0..lines.size { start <= at and starts_earlier_message(lines[start..]) }
}

spec fn own_lines(lines: [Str]) -> [Str] { lines[..text_lines.own_line_count(lines)] }

spec fn has_change(kind: ChangeKind, wire: Text, changes: Changes) -> Bool {
  change = changes.get(wire) else return false
  if kind is :reroute { change.path is not none } else { change.recut is not none }
}

// Whether each part of a wire's change is written in these lines.
spec fn is_written_in(lines: [Str], wire: Text, change: Change) -> Bool {
  (change.path is not none or change.recut is not none)
    and (if change.path is some(path) {
      any at in 0..lines.size { is_written_at(at, lines, wire, path) }
    } else {
      true
    })
    and if change.recut is some(recut) {
      any at in 0..lines.size { is_recut_at(at, lines, wire, recut) }
    } else {
      true
    }
}

// Whether the change that starts on this line, if any does, is among these just as it's written.
spec fn is_read_at(at: Int, lines: [Str], changes: Changes) -> Bool {
  line = lines.get(at) else return false
  if not is_first_line(:reroute, line) and not is_first_line(:recut, line) { return true }
  wire = wire_named(words_in_line(line)) else return false
  change = changes.get(wire) else return false
  if is_first_line(:reroute, line) {
    change.path is some(path) and is_written_at(at, lines, wire, path)
  } else {
    change.recut is some(recut) and is_recut_at(at, lines, wire, recut)
  }
}

spec fn are_written_in(lines: [Str], changes: Changes) -> Bool {
  (every wire, change in changes { is_written_in(lines, wire, change) })
    and every at in 0..lines.size { is_read_at(at, lines, changes) }
}

spec fn has_own_mistake(own: [Str], mistake: Mistake) -> Bool {
  match mistake {
    :malformed(kind, number) => own.get(number - 1) is some(line) and is_malformed(kind, line)
    :too_few_pegs(wire) => any at, line in own {
      names_wire(:reroute, line, wire)
        and words_in_line(line).size - 2 + wrapped_pegs(own[at + 1..]).size < 2
    }
    :repeated_wire(kind, wire) => any at, line in own {
      names_wire(kind, line, wire) and any earlier in own[..at] { names_wire(kind, earlier, wire) }
    }
    :below_earlier_message(_, _) | :quoted(_, _) => false
  }
}

spec fn has_mistake(lines: [Str], mistake: Mistake, role: Role) -> Bool {
  own = own_lines(lines)
  match mistake {
    :below_earlier_message(kind, number) => not role.is_reply
      and number > own.size
      and lines.get(number - 1) is some(line)
      and not line.starts_with(">")
      and line_looks_like(kind, line)
    :quoted(kind, number) => lines.get(number - 1) is some(line)
      and line.starts_with(">")
      and line_looks_like(kind, line)
      and (every earlier in lines[..number - 1] { not is_quoted_change(earlier) })
      and (role is :forward
        or (not role.is_reply
          and every above in own { not starts_change(above) and not is_resubmit(above) }))
    else => has_own_mistake(own, mistake)
  }
}

spec fn starts_change(line: Str) -> Bool {
  is_first_line(:reroute, line) or is_first_line(:recut, line)
}
