// A slow and obvious replay, written from SPEC.md, README.md and NOTES.md. It calls none of the
// program's code, and measures with integers.
import extra/mime
import ./generators/archives { Ask, Keyword, Mail, Message, Peg, Unreadable, Wire, millimetres }

// Lengths are in millionths of a micrometre, with each segment rounded down.
const micrometre = 1_000_000

fn square_root(square: i128) -> Int {
  var root = 0
  for bit in reverse 0..48 {
    larger = root + (1 << bit)
    if i128(larger) * larger <= square { root = larger }
  }

  root
}

fn length_of(pegs: [Peg]) -> Int {
  var length = 0
  for at in 1..pegs.size {
    across = i128(pegs[at].x - pegs[at - 1].x) * micrometre
    up = i128(pegs[at].y - pegs[at - 1].y) * micrometre
    length += square_root(across * across + up * up)
  }

  length
}

data Complaint { wire: Text = "", length: Text = "", reason: Text }

data State { cut: Int, tolerance: Int, pegs: List<Peg> }

fn first_state(wire: Wire) -> State {
  pegs = wire.path.words().filter_map(name => Peg.from_name(name))
  State { cut: wire.cut, tolerance: wire.tolerance, pegs }
}

fn state_after(wire: Wire, before: State, asks: [Ask]) -> State {
  var state = copy before
  for ask in asks {
    if ask is :reroute(named, run) and named == wire { state.pegs = run.pegs() }
    if ask is :recut(recut) and recut.wire == wire {
      state.cut = recut.cut.micrometres
      state.tolerance = recut.tolerance?.micrometres else before.tolerance
    }
  }

  state
}

fn complaint_about(wire: Wire, state: State) -> Complaint? {
  length = length_of(state.pegs)
  (least, most) = (state.cut - state.tolerance, state.cut + state.tolerance)
  if least * micrometre <= length <= most * micrometre { return none }
  (shown, limit) = if length < least * micrometre {
    (millimetres(length / micrometre), "under its minimum of {millimetres(least)}")
  } else {
    (millimetres(length.ceil_div(micrometre)), "over its maximum of {millimetres(most)}")
  }

  Complaint { wire: wire.name, length: shown, reason: "wire {wire.name} is {shown} mm, {limit}" }
}

fn hour_of(mail: Mail) -> Int? {
  if mail.oddity is some(:undated(_)) { none } else { mail.hour }
}

fn parents_of(mail: Mail) -> List<Int> {
  thread = mail.thread else return []
  match thread {
    :answers(id) | :refers_to(_, id) | :answers_despite(_, id) | :forwards(id) => [id]
    :answers_both(id, other) => [id, other]
  }
}

fn names_in(asks: [Ask]) -> List<Text> {
  var names = List<Text>()
  for ask in asks { names.push_unique(ask.wire_name()) }
  names
}

fn describe(form: Unreadable) -> Text {
  match form {
    :html => "the message isn't in plain text"
    :cut_short => "the message is damaged: {mime.RecoverableError.missing_final_boundary}"
    :bad_encoding => "the message is damaged: {mime.DecodeError.damaged}"
  }
}

fn is_reply(mail: Mail) -> Bool {
  mail.thread is not none and mail.thread is not some(:forwards(_))
}

// The change in an attachment that's searched.
fn attached_change(mail: Mail) -> (Keyword, Text)? {
  (attachment, keyword, run) = try mail.attached
  if attachment.form.is_searched { (keyword, run.names()) } else { none }
}

// The lines with a ">" that look like a change, and their numbers.
fn quoted_changes(mail: Mail) -> List<(Int, Keyword, Text)> {
  lines = mail.body().lines().map(line => Text(line))
  var found = List<(Int, Keyword, Text)>()
  if lines.find_where(line => line.starts_with(">")) is some(at)
      and mail.quoted is some((keyword, _)) {
    found.push((at + 1, keyword, lines[at]))
  }

  if mail.oddity is some(:stray(stray)) and stray.place is :quoted | :quoted_below {
    found.push((lines.size, stray.keyword, stray.line()))
  }

  found
}

fn has_own_changes(mail: Mail) -> Bool { mail.resubmits or not mail.asks().is_empty() }

fn flaw_in_text(mail: Mail) -> Text? {
  if mail.oddity is some(:unreadable(form)) { return describe(form) }
  line = mail.body().lines().size
  if mail.oddity is some(:stray(stray)) and stray.place is :after_mark {
    return "line {line} isn't in the form {stray.keyword.form}"
  }

  if mail.recut_above is some(recut) and mail.recut_below?.wire == recut.wire {
    return "wire {recut.wire.name} is recut twice"
  }

  if mail.oddity is some(:stray(stray))
      and stray.place is :below_ruled | :below_divider | :below_heading
      and not is_reply(mail) {
    return "line {line} has a {stray.keyword.name} below what looks like an earlier message"
  }

  none
}

// Why a message is rejected for a change that isn't its own.
fn passed_on_change(mail: Mail) -> Text? {
  if is_reply(mail) or flaw_in_text(mail) is not none { return none }
  if quoted_changes(mail).first() is some((line, keyword, _))
      and (mail.thread is some(:forwards(_)) or not has_own_changes(mail)) {
    return "line {line} has a quoted {keyword.name}, but the message isn't a reply"
  }

  attached_change(mail).map(((keyword, _)) => "an attachment has a {keyword.name}")
}

// Why a message can't be used, whatever its changes are.
fn flaw_in(mail: Mail) -> Text? {
  if (flaw_in_text(mail) else passed_on_change(mail)) is some(reason) { return reason }
  if not has_own_changes(mail) { return none }
  if mail.thread is some(:forwards(_)) { return "a forward can't change the board" }
  if mail.author is :responder { return "an automatic reply can't change the board" }
  if hour_of(mail) is none { "the message has no date with a known time zone" } else { none }
}

fn passes_on_same(a: Mail, b: Mail) -> Bool {
  a.asks() == b.asks()
    and quoted_changes(a) == quoted_changes(b)
    and attached_change(a) == attached_change(b)
}

// What's compared word for word in a text that has a mistake.
fn unquoted_changes(mail: Mail) -> (List<Ask>, Text?) {
  some(:stray(stray)) = mail.oddity else return (mail.asks(), none)
  (mail.asks(), if stray.place is :quoted | :quoted_below { none } else { stray.line() })
}

// Whether two messages with one id are the same notice.
fn are_copies(a: Message, b: Message) -> Bool {
  hour_of(a.mail) == hour_of(b.mail)
    and parents_of(a.mail) == parents_of(b.mail)
    and Set.of(a.mail.asks()) == Set.of(b.mail.asks())
    and a.mail.resubmits == b.mail.resubmits
    and flaw_in(a.mail) == flaw_in(b.mail)
    and (flaw_in_text(a.mail) is none or unquoted_changes(a.mail) == unquoted_changes(b.mail))
    and (passed_on_change(a.mail) is none or passes_on_same(a.mail, b.mail))
    and (a.mail.oddity is not some(:unreadable(_))
      or (a.via_list == b.via_list and a.mail.body() == b.mail.body()))
}

// Whether a line that isn't one of its own changes looks like one, wherever it is.
fn shows_other_change(mail: Mail) -> Bool {
  mail.quoted is not none or mail.oddity is some(:stray(_)) or attached_change(mail) is not none
}

data Notice { number: Int, id: Int?, mail: Mail, flaw: Text?, shows_change: Bool }

fn notices_in(messages: [Message]) -> List<Notice> {
  shown = messages.filter(message => message.mail.oddity is not some(:deleted))
  var notices = List<Notice>()
  for index, message in shown {
    namesakes =
      shown[..index].filter(earlier => earlier.id is not none and earlier.id == message.id)
    if namesakes.any(earlier => are_copies(earlier, message)) { continue }
    var notice = Notice {
      number: index + 1,
      id: message.id,
      mail: message.mail,
      flaw: flaw_in(message.mail),
      shows_change: shows_other_change(message.mail) or shown.any(other => {
        other.id is not none
          and other.id == message.id
          and are_copies(message, other)
          and shows_other_change(other.mail)
      }),
    }

    if not namesakes.is_empty() {
      first = shown.find_where(earlier => earlier.id == message.id) else panic("it has namesakes")
      notice.id = none
      notice.flaw = "message {first + 1} has the same Message-ID, but isn't the same notice"
    }

    notices.push(notice)
  }

  notices
}

// What a run prints, and the rows of its sheets, with "|" between the cells.
pub data Expected { summary: Text, cut_sheet: List<Text>, rejected: List<Text> }

// `asks` has what it took over first.
data Judged { notice: Notice, asks: List<Ask>, is_empty: Bool, is_usable: Bool }

type Replay {
  states: Map<Wire, State>,
  altered_by: Map<Wire, Int> = Map(),
  judged: List<Judged> = [],
  summary: Text = "",
  rejected: List<Text> = [],
  labels: List<Text> = [],
  until: Int?,  // the hour of the cut-off
  held: List<Int> = [],
}

fn Replay.faults(self, asks: [Ask]) -> List<Complaint> {
  names_in(asks).filter_map(name => {
    wire = Wire.from_name(name)
      else return Complaint { wire: name, reason: "wire {name} isn't on the board" }
    if wire is :w3 and asks.has(:unknown_peg) {
      return Complaint {
        wire: name,
        reason: "wire w3 runs through peg z, which isn't on the board",
      }
    }

    complaint_about(wire, state_after(wire, @states[wire], asks))
  })
}

// Returns the lines for the summary.
fn Replay.apply(edit self, number: Int, asks: [Ask]) -> List<Text> {
  var lines = List<Text>()
  for wire in names_in(asks).filter_map(name => Wire.from_name(name)) {
    state = state_after(wire, @states[wire], asks)
    if asks.any(ask => ask is :recut(recut) and recut.wire == wire) {
      lines.push(
        "wire {wire.name} is now cut to {millimetres(state.cut)} +/- {millimetres(state.tolerance)}"
      )
    }

    if state != @states[wire] { @altered_by[wire] = number }
    @states[wire] = state
  }

  lines
}

// Goes up the thread to the notice that this mail would take over.
fn Replay.notice_above(self, mail: Mail) -> Judged? {
  [id] = Set.of(parents_of(mail)).keys() else return none
  parent = try @judged.first_where(judged => judged.notice.id == id)
  if parent.is_empty { return @notice_above(parent.notice.mail) }
  if parent.is_usable { parent } else { none }
}

fn Replay.judge(edit self, notice: Notice, broken_thread: Text?) {
  Notice { number, id, mail, flaw, shows_change } = notice
  is_empty =
    not has_own_changes(mail) and flaw is none and not (shows_change and broken_thread is not none)
  var refusal = broken_thread else flaw
  taken = if mail.resubmits and is_reply(mail) and refusal is none {
    @notice_above(mail)
  } else {
    none
  }

  if mail.resubmits and taken is none and refusal is none {
    refusal = "it has no usable notice to resubmit"
  }

  asks = (taken?.asks else []) + mail.asks()
  @judged.push(Judged { notice, asks, is_empty, is_usable: refusal is none })
  complaints: List<Complaint> = if is_empty {
    []
  } else if refusal is some(reason) {
    [Complaint { reason }]
  } else {
    @faults(asks)
  }

  label = if is_empty {
    "no reroutes"
  } else if complaints.is_empty() {
    "applied"
  } else {
    "REJECTED"
  }

  @labels.push(label)
  @summary.add("{label.pad_end(13)}#{number} ECN\n")
  if taken is some(earlier) {
    @summary.add("               resubmits #{earlier.notice.number}\n")
  }

  if complaints.is_empty() {
    for line in @apply(number, asks) { @summary.add("               {line}\n") }
  }

  sent = hour_of(mail).map(hour => "2027-01-10T0{hour}:00:00.000Z") else ""
  about = "{number}|{id.map(own => "{own}@shop") else ""}|{sent}|Ann|ECN"
  for complaint in complaints {
    @summary.add("               {complaint.reason}\n")
    @rejected.push("{about}|{complaint.wire}|{complaint.length}|{complaint.reason}")
  }
}

fn Replay.row(self, wire: Wire) -> Text {
  (state, first) = (@states[wire], first_state(wire))
  routed = (length_of(state.pegs) + micrometre / 2) / micrometre
  sizes = [state.cut, state.tolerance, routed].map(millimetres).join("|")
  row = "{wire.name}|{sizes}|{state.pegs.map(peg => peg.name).join(" ")}"
  if state == first { return "{row}|||" }
  change = if state.pegs == first.pegs {
    "recut"
  } else if (state.cut, state.tolerance) == (first.cut, first.tolerance) {
    "rerouted"
  } else {
    "both"
  }

  "{row}|{change}|{millimetres(first.cut)}|#{@altered_by[wire]} ECN"
}

fn Replay.full_summary(self) -> Text {
  counts =
    ["applied", "REJECTED", "no reroutes"].map(label => @labels.count(given => given == label))
  held = @held.sorted().map(number => "held         #{number} ECN\n").join("")
  "{@summary}{held}{counts[0]} applied, {counts[1]} rejected, {counts[2]} with no reroutes"
    + if @until is none { "\n" } else { ", {@held.size} held\n" }
}

fn Replay.expected(self) -> Expected {
  Expected {
    summary: @full_summary(),
    cut_sheet: Wire.all.map(wire => @row(wire)),
    rejected: @rejected,
  }
}

fn is_late(mail: Mail, until: Int?) -> Bool {
  hour_of(mail) is some(hour) and until is some(last) and hour > last
}

fn replayed(messages: [Message], take states: Map<Wire, State>, until: Int?) -> Replay {
  var replay = Replay { states, until }
  notices = notices_in(messages)
  var waiting = copy notices, done = List<Int?>(), late_or_below = List<Int?>()
  loop {
    ready = waiting.filter(notice => parents_of(notice.mail).all(id => done.has(id)))
    next = ready.min_by(notice => (hour_of(notice.mail) else 0, notice.number)) else break
    is_below_late = parents_of(next.mail).any(id => late_or_below.has(id))
    if is_late(next.mail, until) or is_below_late { late_or_below.push(next.id) }
    could_be_applied = has_own_changes(next.mail) and next.flaw is none
    if is_late(next.mail, until) or (is_below_late and could_be_applied) {
      replay.held.push(next.number)
    } else {
      replay.judge(next, none)
    }

    done.push(next.id)
    waiting.retain(notice => notice.number != next.number)
  }

  for notice in waiting {
    if is_late(notice.mail, until) {
      replay.held.push(notice.number)
      continue
    }

    missing = parents_of(notice.mail).filter(id => not notices.any(other => other.id == id))
    replay.judge(
      notice,
      if missing.first() is some(id) {
        "it answers <{id}@shop>, which isn't in the archive"
      } else {
        "its thread lacks an earlier notice or runs in a circle"
      },
    )
  }

  replay
}

fn first_replay(messages: [Message], until: Int?) -> Replay {
  replayed(messages, Map.of(Wire.all, wire => (wire, first_state(wire))), until)
}

pub fn expected(messages: [Message], until: Int?) -> Expected {
  first_replay(messages, until).expected()
}

// What's printed when the same archive is replayed onto the new board, with no cut-off.
pub fn second_summary(messages: [Message], first_until: Int?) -> Text {
  replayed(messages, first_replay(messages, first_until).states, none).full_summary()
}
