// A slow and obvious replay, written from SPEC.md, README.md and NOTES.md. It calls none of the
// program's code, and measures with integers.
import ./drawn { Mail, Peg, Wire, millimetres }

// Lengths are in millionths of a micrometre, with each segment rounded down.
const micrometre = 1_000_000

fn square_root(square: i128) -> Int {
  var root = 0
  for bit in reverse 0..48 {
    larger = root + (1 << bit)
    if i128(larger) * larger <= square { root = larger }
  }

  root
}

fn length_of(pegs: [Peg]) -> Int {
  var length = 0
  for at in 1..pegs.size {
    across = i128(pegs[at].x - pegs[at - 1].x) * micrometre
    up = i128(pegs[at].y - pegs[at - 1].y) * micrometre
    length += square_root(across * across + up * up)
  }

  length
}

data Complaint { wire: Text = "", length: Text = "", reason: Text }

fn complaint_about(wire: Wire, pegs: [Peg]) -> Complaint? {
  length = length_of(pegs)
  (least, most) = (wire.cut - wire.tolerance, wire.cut + wire.tolerance)
  if least * micrometre <= length <= most * micrometre { return none }
  (shown, limit) = if length < least * micrometre {
    (millimetres(length / micrometre), "under its minimum of {millimetres(least)}")
  } else {
    (millimetres(length.ceil_div(micrometre)), "over its maximum of {millimetres(most)}")
  }

  Complaint { wire: wire.name, length: shown, reason: "wire {wire.name} is {shown} mm, {limit}" }
}

fn hour_of(mail: Mail) -> Int? {
  if mail.oddity is some(:undated(_)) { none } else { mail.hour }
}

fn parents_of(mail: Mail) -> List<Int> {
  thread = mail.thread else return []
  match thread {
    :answers(id) | :refers_to(_, id) | :answers_despite(_, id) => [id]
    :answers_both(id, other) => [id, other]
  }
}

// Why a message can't be used, whatever its reroutes are.
fn flaw_in(mail: Mail) -> Text? {
  if hour_of(mail) is none and not mail.reroutes().is_empty() {
    return "the message has no date with a known time zone"
  }

  some(:stray(stray)) = mail.oddity else return none
  line = mail.body().lines().size
  match stray.place {
    :quoted | :quoted_below => none
    :after_mark => "line {line} isn't in the form Reroute WIRE: PEG PEG ..."
    :below_ruled | :below_divider | :below_heading => if mail.thread is none {
      "line {line} has a reroute below what looks like an earlier message"
    } else {
      none
    }
  }
}

// What a run prints, and the rows of its sheets, with "|" between the cells.
pub data Expected { summary: Text, cut_sheet: List<Text>, rejected: List<Text> }

type Replay {
  paths: List<List<Peg>>,
  summary: Text = "",
  rejected: List<Text> = [],
  labels: List<Text> = [],
}

fn Replay.judge(edit self, number: Int, mail: Mail, broken_thread: Text?) {
  is_empty = mail.reroutes().is_empty() and flaw_in(mail) is none
  complaints: List<Complaint> = if is_empty {
    []
  } else if (broken_thread else flaw_in(mail)) is some(reason) {
    [Complaint { reason }]
  } else {
    mail.reroutes().filter_map(((wire, run)) => complaint_about(wire, run.pegs()))
  }

  if complaints.is_empty() {
    for (wire, run) in mail.reroutes() { @paths[Int(wire)] = run.pegs() }
  }

  label = if is_empty {
    "no reroutes"
  } else if complaints.is_empty() {
    "applied"
  } else {
    "REJECTED"
  }

  @labels.push(label)
  @summary.add("{label.pad_end(13)}#{number} ECN\n")
  sent = hour_of(mail).map(hour => "2027-01-10T0{hour}:00:00.000Z") else ""
  about = "{number}|{number}@shop|{sent}|Ann|ECN"
  for complaint in complaints {
    @summary.add("               {complaint.reason}\n")
    @rejected.push("{about}|{complaint.wire}|{complaint.length}|{complaint.reason}")
  }
}

fn Replay.expected(self) -> Expected {
  counts =
    ["applied", "REJECTED", "no reroutes"].map(label => @labels.count(given => given == label))
  Expected {
    summary: "{@summary}{counts[0]} applied, {counts[1]} rejected, {counts[2]} with no reroutes\n",
    cut_sheet: Wire.all.map(wire => {
      pegs = @paths[Int(wire)]
      routed = (length_of(pegs) + micrometre / 2) / micrometre
      sizes = [wire.cut, wire.tolerance, routed].map(millimetres).join("|")
      "{wire.name}|{sizes}|{pegs.map(peg => peg.name).join(" ")}"
    }),
    rejected: @rejected,
  }
}

pub fn expected(mails: [Mail]) -> Expected {
  var replay = Replay {
    paths: Wire.all.map(wire => wire.path.words().filter_map(name => Peg.from_name(name))),
  }

  var done = List<Int>()
  loop {
    var next: Int? = none
    for index, mail in mails {
      if done.has(index + 1) or not parents_of(mail).all(id => done.has(id)) { continue }
      if not (next is some(other) and (hour_of(mails[other]) else 0) <= (hour_of(mail) else 0)) {
        next = index
      }
    }

    index = next else break
    done.push(index + 1)
    replay.judge(index + 1, mails[index], none)
  }

  for index, mail in mails {
    if done.has(index + 1) { continue }
    reason = if parents_of(mail).first_where(id => id > mails.size) is some(id) {
      "it answers <{id}@shop>, which isn't in the archive"
    } else {
      "its thread lacks an earlier notice or runs in a circle"
    }

    replay.judge(index + 1, mail, reason)
  }

  replay.expected()
}
