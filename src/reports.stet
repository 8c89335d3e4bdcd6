// What people read after a run.
import csv
import printf
import ./board { Board, Fault, Wire, path_length }
import ./geometry { Micrometres }
import ./notice { Flaw, Notice }
import ./replay { Verdict }

// The limits are whole micrometres, so a length within them is still within them once it's rounded.
fn length_text(length: Micrometres) -> Text { (length.round() / 1000).to_fixed(3) }

// A length at fault is rounded away from its limit, so that it never reads as equal to it.
fn length_at_fault(fault: Fault) -> Text {
  match fault.reason {
    :too_short(length, _) => length_text(length.floor())
    :too_long(length, _) => length_text(length.ceil())
    :unknown_wire | :unknown_peg(_) => ""
  }
}

pub fn describe(fault: Fault) -> Text {
  problem = match fault.reason {
    :unknown_wire => "isn't on the board"
    :unknown_peg(peg) => "runs through peg {peg}, which isn't on the board"
    :too_short(_, limit) => "is {length_at_fault(fault)} mm, under its minimum of {limit}"
    :too_long(_, limit) => "is {length_at_fault(fault)} mm, over its maximum of {limit}"
  }

  "wire {fault.wire} {problem}"
}

fn describe_flaw(flaw: Flaw) -> Text {
  match flaw {
    :broken_structure(problem) | :damaged(problem) => "the message is damaged: {problem}"
    :not_plain_text => "the message isn't in plain text"
    :forward => "a forward can't change the board"
    :automatic_reply => "an automatic reply can't change the board"
    :no_date => "the message has no date with a known time zone"
    :attached(kind) => "an attachment has a {kind.name}"
    :reused_id(first) => "message {first} has the same Message-ID, but isn't the same notice"
    :mistake(:malformed(:reroute, line)) =>
      "line {line} isn't in the form Reroute WIRE: PEG PEG ..."
    :mistake(:malformed(:recut, line)) =>
      "line {line} isn't in the form Recut WIRE: LENGTH +/- TOLERANCE"
    :mistake(:too_few_pegs(wire)) => "wire {wire} needs at least two pegs"
    :mistake(:repeated_wire(:reroute, wire)) => "wire {wire} is rerouted twice"
    :mistake(:repeated_wire(:recut, wire)) => "wire {wire} is recut twice"
    :mistake(:below_earlier_message(kind, line)) =>
      "line {line} has a {kind.name} below what looks like an earlier message"
    :mistake(:quoted(kind, line)) =>
      "line {line} has a quoted {kind.name}, but the message isn't a reply"
  }
}

// Only lengths are numbers. A spreadsheet mustn't turn a wire named 3-4 into a date, or 007 into 7.
fn new_sheet(heading: [Text]) -> csv.Writer {
  formats: List<csv.ColumnFormat> =
    heading.map(name => if name.ends_with("_mm") { :general } else { :words })
  var sheet = csv.Writer.for_people(',', formats)
  sheet.write_row(heading)
  sheet
}

// Excel needs the byte-order mark to read the file as UTF-8.
fn sheet_text(take sheet: csv.Writer) -> Text { "\u{feff}{sheet.take_text()}" }

fn title(notice: Notice) -> Text { "#{notice.number} {notice.subject}" }

type Mark = recut | rerouted | both

fn mark_of(wire: Wire, given: Wire) -> Mark? {
  claim (result is none) == (wire == given)
  claim (result is some(:rerouted | :both)) == (wire.path != given.path)
  claim (result is some(:recut | :both)) == (Wire { ..wire, path: given.path } != given)

  is_recut = wire.cut != given.cut or wire.tolerance != given.tolerance
  if wire.path != given.path {
    return if is_recut { :both } else { :rerouted }
  }

  if is_recut { :recut } else { none }
}

// For each wire that a notice altered, the index of the last that did.
fn last_alterations(verdicts: [Verdict]) -> Map<Text, Size> {
  var last = Map<Text, Size>()
  for verdict in verdicts {
    :applied(effects) = verdict.outcome else continue
    for wire in effects.altered { last[wire] = verdict.index }
  }

  last
}

// `board` is what the verdicts made of `given`.
pub fn cut_sheet(board: Board, given: Board, verdicts: [Verdict], notices: [Notice]) -> Text {
  altered_by = last_alterations(verdicts)
  var sheet = new_sheet([
    "wire", "cut_mm", "tolerance_mm", "routed_mm", "path", "change", "old_cut_mm", "notice",
  ])
  for name, wire in board.wires {
    routed = length_text(path_length(wire.path, board.pegs))
    before = given.wires[name]
    (change, old_cut, notice) = match mark_of(wire, before) {
      some(mark) => (Text(mark.name), "{before.cut}", title(notices[altered_by[name]]))
      none => (Text(""), Text(""), Text(""))
    }

    sheet.write_row([
      name,
      "{wire.cut}",
      "{wire.tolerance}",
      routed,
      wire.path.join(" "),
      change,
      old_cut,
      notice,
    ])
  }

  sheet_text(sheet)
}

// The cells of a rejection's row that say what was wrong.
data Complaint { wire: Text = "", length: Text = "", reason: Text }

fn complaints(verdict: Verdict) -> List<Complaint> {
  :rejected(rejection) = verdict.outcome else return []
  match rejection {
    :faults(faults) => faults.map(fault => {
      Complaint { wire: fault.wire, length: length_at_fault(fault), reason: describe(fault) }
    })
    :unusable(flaw) => [Complaint { reason: describe_flaw(flaw) }]
    :nothing_to_resubmit => [Complaint { reason: "it has no usable notice to resubmit" }]
    :missing_parent(id) => [Complaint { reason: "it answers <{id}>, which isn't in the archive" }]
    :broken_thread => [
      Complaint { reason: "its thread lacks an earlier notice or runs in a circle" },
    ]
  }
}

// A rejected notice has a row for each wire at fault, or one row if the fault is the message's.
pub fn rejections(verdicts: [Verdict], notices: [Notice]) -> Text {
  var sheet =
    new_sheet(["message", "message_id", "sent", "from", "subject", "wire", "length_mm", "reason"])
  for verdict in verdicts {
    notice = notices[verdict.index]
    sent = notice.sent.map(moment => "{moment}") else ""
    about: List<Text> = ["{notice.number}", notice.id else "", sent, notice.sender, notice.subject]
    for complaint in complaints(verdict) {
      for cell in about { sheet.write_cell(cell) }
      for cell in [complaint.wire, complaint.length, complaint.reason] { sheet.write_cell(cell) }
      sheet.end_row()
    }
  }

  sheet_text(sheet)
}

// The lines below a message's own in the summary.
fn details(verdict: Verdict, notices: [Notice]) -> List<Text> {
  var lines = List<Text>()
  if verdict.takeover is some(takeover) { lines.push("resubmits #{notices[takeover.from].number}") }
  if verdict.outcome is :applied(effects) {
    for new in effects.new_cuts {
      lines.push("wire {new.wire} is now cut to {new.cut} +/- {new.tolerance}")
    }
  }

  lines + complaints(verdict).map(complaint => complaint.reason)
}

// A message's lines in the summary.
fn entry(verdict: Verdict, notices: [Notice]) -> Text {
  label = match verdict.outcome {
    :applied(_) => "applied"
    :rejected(_) => "REJECTED"
    :no_changes => "no reroutes"
    :held => "held"
  }

  var text = screen_line("{label.pad_end(11)}  {title(notices[verdict.index])}")
  for detail in details(verdict, notices) { text.add(screen_line(" ".repeat(15) + detail)) }
  text
}

// Messages with no changes are shown too, in case one of them was meant to have some.
// Held messages come last, in the archive's order, and are only counted if there's a cut-off.
pub fn summary(verdicts: [Verdict], notices: [Notice], until: Moment? = none) -> Text {
  var text = ""
  for verdict in verdicts {
    if verdict.outcome is not :held { text.add(entry(verdict, notices)) }
  }

  held = verdicts.filter(verdict => verdict.outcome is :held).sorted_by(verdict => verdict.index)
  for verdict in held { text.add(entry(verdict, notices)) }

  applied = verdicts.count(verdict => verdict.outcome is :applied(_))
  rejected = verdicts.count(verdict => verdict.outcome is :rejected(_))
  no_changes = verdicts.count(verdict => verdict.outcome is :no_changes)
  text.add("{applied} applied, {rejected} rejected, {no_changes} with no reroutes")
  if until is not none { text.add(", {held.size} held") }
  text + "\n"
}

// A sender chooses the subject, and mustn't be able to forge a line or drive the terminal with it.
fn screen_line(line: Str) -> Text { printf.replace_control_chars(line.replace("\n", " ")) + "\n" }
