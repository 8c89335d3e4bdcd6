// Draws a board and an archive for whole runs. It calls none of the program's code.
import ./attachments { Attachment }
import ./header_encodings { Encoding }
import ../sample_mail { covered }
import ./reroute_lines { RerouteLine }

// In micrometres. From A, the last three are just over 500 mm, and just under or over 300 mm.
pub table Peg | x: Int  | y: Int {
  a           | 0       | 0
  b           | 400_000 | 0
  c           | 400_000 | 300_000
  d           | 0       | 300_000
  m           | 200_000 | 150_000
  n           | -33_333 | 123_457
  over        | 400_001 | 299_999
  under       | 600     | 299_999
  within      | -1      | 300_000
}

pub table Wire | cut: Int | tolerance: Int | path: Str {
  w1           | 700_000  | 50_000         | "a b c"
  w2           | 400_000  | 100_000        | "a b"
  w3           | 127_878  | 1              | "a n"
}

pub fn millimetres(micrometres: Int) -> Text {
  sign = if micrometres < 0 { "-" } else { "" }
  "{sign}{micrometres.abs() / 1000}.{(micrometres.abs() % 1000).zero_pad(3)}"
}

pub fn board_json() -> Text {
  pegs = Peg.all.map(
    peg => "\"{peg.name}\": \{\"x\": {millimetres(peg.x)}, \"y\": {millimetres(peg.y)}}"
  )
  wires = Wire.all.map(
    wire => "\"{wire.name}\": \{\"cut\": {millimetres(wire.cut)}, "
      + "\"tolerance\": {millimetres(wire.tolerance)}, \"path\": [\"{wire.path.replace(" ", `", "`)}\"]}"
  )
  "\{\"pegs\": \{{pegs.join(", ")}}, \"wires\": \{{wires.join(", ")}}}"
}

pub data Run { from: Peg, via: Peg?, to: Peg }

pub fn Run.pegs(self) -> List<Peg> {
  if @via is some(via) { [@from, via, @to] } else { [@from, @to] }
}

pub fn Run.names(self) -> Text { @pegs().map(peg => peg.name).join(" ") }

// These are near the lengths of many runs, and include the wires' first cuts and tolerances.
pub table Cut | micrometres: Int {
  short       | 127_878
  side        | 400_000
  diagonal    | 500_000
  corner      | 700_000
}

pub table Tolerance | micrometres: Int {
  exact             | 0
  fine              | 1
  usual             | 50_000
  wide              | 100_000
  loose             | 600_000
}

pub data Recut { wire: Wire, cut: Cut, tolerance: Tolerance? }

// A line of a message's own.
pub type Ask = reroute(Wire, Run) | recut(Recut) | unknown_wire | unknown_peg

pub fn Ask.wire_name(self) -> Str {
  match self {
    :reroute(wire, _) => wire.name
    :recut(recut) => recut.wire.name
    :unknown_wire => "w9"
    :unknown_peg => "w3"
  }
}

fn Ask.line(self) -> Text {
  match self {
    :reroute(wire, run) => "Reroute {wire.name}: {run.names()}"
    :recut(Recut { wire, cut, tolerance }) => "Recut {wire.name}: {millimetres(cut.micrometres)}"
      + (tolerance.map(given => " +/- {millimetres(given.micrometres)} mm") else "")
    :unknown_wire => "Reroute w9: a b"
    :unknown_peg => "Reroute w3: a z"
  }
}

pub table Keyword | form: Str {
  reroute         | "Reroute WIRE: PEG PEG ..."
  recut           | "Recut WIRE: LENGTH +/- TOLERANCE"
}

// A line that looks like a reroute or a recut, in a place where it can't be applied.
pub data Stray { place: Place, keyword: Keyword, drawn: RerouteLine }

pub fn Stray.line(self) -> Text {
  if @keyword is :recut { @drawn.as_recut() } else { @drawn.line() }
}

pub table Place | before: Str {
  quoted        | "> "
  quoted_below  | "________________________________\n> "
  after_mark    | "*"
  below_ruled   | "________________________________\n"
  below_divider | "-----Original Message-----\nSome prose\n\n"
  below_heading | "From: Ann\nDate: Monday\n\n"
}

pub type Few = Int where 1 <= it <= 6

// The same moment is written differently in each, and often on another day.
pub table Zone | written: Str  | minutes_east: Int {
  utc          | "+0000"       | 0
  india        | "+0530"       | 330
  pacific      | "-0800 (PST)" | -480
  eastern      | "EST"         | -300
  kiribati     | "+1400"       | 840
}

pub table Undated | header: Str {
  missing         | ""
  garbled         | "Date: soon\n"
  no_zone         | "Date: 10 Jan 2027 09:00\n"
  unknown_zone    | "Date: 10 Jan 2027 09:00 IST\n"
}

// Who wrote a message. Only the last is an automatic reply.
pub table Author | header: Str {
  unstated       | ""
  person         | "Auto-Submitted: no\n"
  program        | "Auto-Submitted: auto-generated\n"
  notifier       | "Auto-Submitted: auto-notified\n"
  responder      | "Auto-Submitted: auto-replied\n"
}

// The ids that the header of a reply or a forward has.
pub type Thread =
  | answers(Few)
  | answers_both(Few, Few)
  | refers_to(older: Few, Few)
  | answers_despite(reference: Few, Few)
  | forwards(Few)

// What comes between the other fields and the text.
pub table Unreadable | lead: Str {
  html               | "Content-Type: text/html\n\n<p>"
  cut_short          | "Content-Type: multipart/mixed; boundary=cut\n\n--cut\n\n"
  bad_encoding       | "Content-Transfer-Encoding: base64\n\n*"
}

pub type Oddity =
  | stray(Stray)
  | undated(Undated)
  | unreadable(Unreadable)
  | unknown_names  // It also reroutes a wire that doesn't exist, and w3 through a peg that doesn't.
  | deleted
  | no_id
  | takes_id(Few)
  // It's an earlier message again, with its date in this one's zone and its ids in its encoding.
  | copy_of(Few, via_list: Bool)
  | revision_of(Few)  // It's an earlier message again, but with all of this one's changes.

// A mail is sent at an hour of 10 January, in UTC.
pub data Mail {
  hour: Few = 1,
  zone: Zone = :utc,
  thread: Thread? = none,
  author: Author = :unstated,
  encoding: Encoding? = none,  // of its ids
  w1: Run? = none,
  w2: Run? = none,
  resubmits: Bool = false,
  recut_above: Recut? = none,
  recut_below: Recut? = none,
  quoted: (Keyword, Run)? = none,                // a change to w2
  attached: (Attachment, Keyword, Run)? = none,  // a change to w1
  oddity: Oddity? = none,
}

pub fn Mail.asks(self) -> List<Ask> {
  var asks = List<Ask>()
  if @recut_above is some(recut) { asks.push(:recut(recut)) }
  if @w1 is some(run) { asks.push(:reroute(:w1, run)) }
  if @w2 is some(run) { asks.push(:reroute(:w2, run)) }
  if @oddity is some(:unknown_names) { asks.append([:unknown_wire, :unknown_peg]) }
  if @recut_below is some(recut) { asks.push(:recut(recut)) }
  asks
}

pub fn Mail.body(self) -> Text {
  var body = "Hello,\n\n"
  for ask in @asks() { body.add("{ask.line()}\n") }
  if @resubmits { body.add("Resubmit:\nThanks\n") }
  quote = @quoted.map(((keyword, run)) => "{keyword.name} w2: {run.names()}")
  body.add("\n> {quote else "Here's the reroute plan:"}")
  if @oddity is some(:stray(stray)) { body.add("\n{stray.place.before}{stray.line()}") }
  body
}

// A message that's unreadable is sent without its attachment.
fn Mail.content(self) -> Text {
  if @oddity is some(:unreadable(form)) { return "{form.lead}{@body()}" }
  (attachment, keyword, run) = @attached else return "\n{@body()}"
  covered(@body(), [attachment.holding("{keyword.name} w1: {run.names()}")])
}

fn Mail.date_header(self) -> Text {
  if @oddity is some(:undated(undated)) { return undated.header }
  minutes = (10 * 24 + @hour) * 60 + @zone.minutes_east
  time = "{(minutes / 60 % 24).zero_pad(2)}:{(minutes % 60).zero_pad(2)}"
  "Date: {minutes / 60 / 24} Jan 2027 {time} {@zone.written}\n"
}

// The option that stops at an hour of the day on which the mails are sent.
pub fn until_option(hour: Few) -> Text { "--until 2027-01-10T{(hour + 5).zero_pad(2)}:30:00+05:30" }

fn Mail.id_field(self, name: Str, ids: Str) -> Text {
  "{name}: {@encoding.map(encoding => encoding.of(ids)) else Text(ids)}\n"
}

fn Mail.thread_header(self) -> Text {
  thread = @thread else return ""
  match thread {
    :answers(id) => @id_field("In-Reply-To", "<{id}@shop>")
    :answers_both(id, other) => @id_field("In-Reply-To", "<{id}@shop> <{other}@shop>")
    :refers_to(older, id) => @id_field("References", "<{older}@shop>\n <{id}@shop>")
    :answers_despite(reference, id) =>
      @id_field("References", "<{reference}@shop>") + @id_field("In-Reply-To", "<{id}@shop>")
    :forwards(id) =>
      @id_field("References", "<{id}@shop>") + @id_field("X-Forwarded-Message-Id", "<{id}@shop>")
  }
}

// Few mails that are drawn whole can be used, so these make long threads in which most can.
pub type Step =
  | notice(w1: Run?, w2: Run?, Recut?)
  | resubmit(w1: Run?, Recut?)
  | recut(Recut)  // It resubmits too.
  | prose
  | any_mail(Mail)

// Each answers the one before, unless it has a place for its parent.
pub fn thread_of(steps: [(Step, Few, Few?)]) -> List<Mail> {
  List.filled_by(min(steps.size, 7), index => {
    (step, hour, parent) = steps[index]
    thread: Thread? = Few.of(index).map(last => Thread.answers(min(last, parent else last)))
    match step {
      :notice(w1, w2, recut) => Mail { hour, thread, w1, w2, recut_below: recut }
      :resubmit(w1, recut) => Mail { hour, thread, resubmits: true, w1, recut_above: recut }
      :recut(recut) => Mail { hour, thread, resubmits: true, recut_below: recut }
      :prose => Mail { hour, thread }
      :any_mail(mail) => mail
    }
  })
}

// A mailing list adds a header and a footer, and changes the line endings.
pub data Message { id: Int?, mail: Mail, via_list: Bool = false }

// Unless it's odd, a message's id is its place in the file, from 1.
pub fn messages(mails: [Mail]) -> List<Message> {
  var all = List<Message>()
  for index, mail in mails {
    message = match mail.oddity {
      some(:no_id) => Message { id: none, mail }
      some(:takes_id(id)) => Message { id, mail }
      some(:copy_of(place, via_list)) if index > 0 => {
        earlier = all[place % index]
        Mail { zone, encoding, .. } = mail
        Message { id: earlier.id, mail: Mail { ..earlier.mail, zone, encoding }, via_list }
      }
      some(:revision_of(place)) if index > 0 => {
        earlier = all[place % index]
        Mail { w1, w2, resubmits, recut_above, recut_below, quoted, attached, .. } = mail
        Message {
          id: earlier.id,
          mail: Mail {
            ..earlier.mail,
            w1,
            w2,
            resubmits,
            recut_above,
            recut_below,
            quoted,
            attached,
          },
        }
      }
      else => Message { id: index + 1, mail }
    }

    all.push(message)
  }

  all
}

fn Message.text(self) -> Text {
  var text = "From: Ann\nSubject: ECN\n{@mail.date_header()}{@mail.author.header}"
  if @id is some(id) { text.add(@mail.id_field("Message-ID", "<{id}@shop>")) }
  text.add(@mail.thread_header())
  if @mail.oddity is some(:deleted) { text.add("X-Status: D\n") }
  text.add("{@mail.content()}\n")
  if @via_list {
    "List-Id: <shop>\n{text}\nA list's footer\n".replace("\n", "\r\n")
  } else {
    text
  }
}

pub fn mbox(all: [Message]) -> Text {
  all.map(message => "From ann@shop.example Mon Jan  4 09:00:00 2027\n{message.text()}\n").join("")
}
