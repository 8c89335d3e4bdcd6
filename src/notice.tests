import codec
import time
import unicode
import ./generators/header_encodings { Encoding }
import ./generators/attachments { Attachment }
import ./board { Change }
import ./copies { SortedRequest }
import ./sample_mail { attached_email, covered, file, multipart, plain }
import ./samples { reroutes, route }
import ./generators/reroute_lines { RerouteLine }

fn with_header(header: Str) -> Notice { Notice.parse(1, "{header}\n\nReroute W1: A B\n") }

// All that's read from a dated message's body, which includes what tells it from its copies.
fn dated(rest: Str) -> (Content, Fingerprint?) {
  notice = Notice.parse(1, "Date: Mon, 4 Jan 2027 09:00:00 +0000\n{rest}")
  (notice.content, notice.fingerprint)
}

fn dated_content(rest: Str) -> Content { dated(rest).0 }

fn rerouting(paths: [(Str, Str)]) -> Content { :request(Request { changes: reroutes(paths) }) }

test "a multipart reply is read from its plain text" {
  email = """
    From: =?utf-8?Q?Zo=C3=AB?= <zoe@shop.example>
    Date: Mon, 4 Jan 2027 09:00:00 +0100
    Subject: Re: ECN 1
    Message-ID: <2@shop.example>
    In-Reply-To: <1@shop.example>
    Content-Type: multipart/alternative; boundary=cut

    --cut
    Content-Type: text/plain; charset=iso-8859-1
    Content-Transfer-Encoding: quoted-printable

    Rerou=
    te W1: A =C4
    --cut
    Content-Type: text/html

    <p>Reroute W2: A B</p>
    --cut--
    """
  expect Notice.parse(7, email.replace("\n", each("\n", "\r\n"))) == Notice {
    number: 7,
    id: "2@shop.example",
    parent_ids: ["1@shop.example"],
    role: :reply,
    sent: time.parse("2027-01-04T08:00:00Z"),
    sender: "Zoë <zoe@shop.example>",
    subject: "Re: ECN 1",
    content: rerouting([("W1", "A Ä")]),
  }
}

expect with_header("Subject: Re: ECN 1\nIn-Reply-To: ").parent_ids == []
expect with_header("In-Reply-To: <a> <b>\nReferences: <c>").parent_ids == ["a", "b"]
expect with_header("In-Reply-To: <a>\nIn-Reply-To: <b>").parent_ids == ["a", "b"]
expect with_header("In-Reply-To: your note\nReferences: <a>\n <b>").parent_ids == ["b"]
expect with_header("In-Reply-To: a@b").parent_ids == ["a@b"]
expect with_header("References: a@b").parent_ids == ["a@b"]
expect with_header("In-Reply-To: <a>; from ann@shop on 4 Jan").parent_ids == ["a"]
expect with_header("In-Reply-To: your note").parent_ids == ["your note"]
expect with_header("Message-ID: a@b").id == "a@b"
expect with_header("Subject: ECN 1").id is none

table Id | chars: Str {
  first  | "1@shop.example"
  second | "ann.b@shop"
  ticket | "ECN-101"
}

table IdForm | before: Str | after: Str {
  usual      | "<"         | ">"
  bare       | ""          | ""
  cut_short  | "<"         | ""
  folded     | "<\n "      | ">"
}

table IdGap | chars: Str {
  space     | " "
  fold      | "\n\t"
  comma     | ","
  comment   | " (via relay@shop (port 25)) "
}

data WrittenId { id: Id, form: IdForm, gap: IdGap }

fn WrittenId.text(self) -> Text { "{@form.before}{@id.chars}{@form.after}{@gap.chars}" }

test "each id is read as it was meant, whatever form it and the others are in" (
  older: List<WrittenId>,
  newest: WrittenId,
) {
  thread = older + [newest]
  field = thread.map(written => written.text()).join("")
  references = "References: <0@shop> {field}"
  expect with_header("Message-ID: {newest.text()}\nTo: bo").id == newest.id.chars
  expect with_header("{references}\nTo: bo").parent_ids == [newest.id.chars]
  expect with_header("In-Reply-To: {field}\nReferences: <0@shop>").parent_ids
    == thread.map(written => Text(written.id.chars))
}

test "encoding a field of ids makes no difference, whatever is in it" (
  ids: List<WrittenId>,
  encoding: Encoding,
) {
  name = each("Message-ID", "In-Reply-To", "References")
  value = ids.map(written => written.text()).join("") + each("", "<Ä@shop>", " your note ")
  expect with_header("{name}: {encoding.of(value)}\nTo: bo")
    == with_header("{name}: {value}\nTo: bo")
}

test "an id may be encoded inside its brackets, or have been put in brackets as it came" (
  id: Id,
  encoding: Encoding,
) {
  inside = encoding.of(each(Text(id.chars), "<{id.chars}>"))
  expect with_header("In-Reply-To: <{inside}>").parent_ids == [id.chars]
}

test "a notice that can't be placed in time is unusable" {
  header =
    each("Subject: ECN 1", "Date: soon", "Date: 4 Jan 2027 09:00", "Date: 4 Jan 2027 09:00 IST")
  notice = with_header(header)
  expect notice.content == :unusable(:no_date)
  expect notice.fingerprint
    == :request(SortedRequest { changes: [("W1", Change { path: route("A B") })] })
}

expect dated_content("\nThanks!") == :no_changes

expect dated("\nReroute W1 A B")
  == (:unusable(:mistake(:malformed(:reroute, 1))), :wording(["Reroute", "W1", "A", "B"]))

expect dated_content("Content-Type: text/html\n\n<p>Reroute W1: A B") is :unusable(:not_plain_text)

expect dated_content("Content-Transfer-Encoding: base64\n\nUmVyb3V0ZSBXMTogQSBC")
  == rerouting([("W1", "A B")])

test "the text on both sides of a picture is read, and a path doesn't run on past it" {
  rest = "Content-Type: multipart/mixed; boundary=cut\n\n--cut\n\nReroute W1: A B\n"
    + "--cut\nContent-Type: image/png\n\nReroute W3: A D\n"
    + "--cut\n\nAnd also:\nReroute W2: A C\n--cut--\n"
  expect dated_content(rest) == rerouting([("W1", "A B"), ("W2", "A C")])
}

table Typed | line: Str {
  blank     | ""
  reroute   | "Reroute W1: A B1 C"
  more_pegs | "D, E"
  prose     | "Here's the reroute plan:"
  refusal   | "Do not reroute W3: A B"
  greater   | "If it's > 5 mm, reroute W3: A B"
  quote     | "> Reroute W4: A B"
  signature | "-- "
  heading   | "From: Ann Lee"
  date      | "Date: 4 January"
}

// Breaks a line as RFC 3676 says, at each place where it may and `breaks` says to.
fn flowed(line: Str, breaks: u64, deletes_space: Bool) -> Text {
  if line == "-- " { return line }
  if line.starts_with(">") {
    return line.replace(" W", if deletes_space { "  \n> W" } else { " \n> W" })
  }

  var sent = "", previous = ' '
  for (at, char) in unicode.char_indices(line) {
    may_break = at > 0 and not char.is_space() and (deletes_space or previous == ' ')
    if may_break and (breaks >> (at % 64)) & 1 == 1 {
      sent.add(if deletes_space { " \n" } else { "\n" })
      if char == '>' { sent.push(' ') }
    }

    sent.push_char(char)
    previous = char
  }

  // Nobody could tell such a piece from a real signature or divider.
  is_in_doubt = sent.lines().any(piece => piece == "-- " or unicode.trim(piece) == "_".repeat(32))
  if is_in_doubt { line } else { sent }
}

test "where a mail program wraps a line makes no difference" (
  typed: List<(Typed, u64)>,
  last: (RerouteLine, u64)?,
  deletes_space: Bool,
) {
  var lines = typed.map(((kind, breaks)) => (Text(kind.line), breaks))
  if last is some((drawn, breaks)) { lines.push((Text(unicode.trim(drawn.line())), breaks)) }
  header = "Content-Type: text/plain; format=Flowed{if deletes_space { "; DelSp=Yes" } else { "" }}"
  sent = lines.map(((line, breaks)) => flowed(line, breaks, deletes_space)).join("\n")

  // A quote's second piece still counts as a line.
  whole =
    lines.map(((line, _)) => if line.starts_with(">") { "{line}\n>" } else { line }).join("\n")
  expect dated("{header}\n\n{sent}") == dated("\n{whole}")
}

test "a wrapped quote is read as it was typed, and each piece counts as a line" (
  drawn: RerouteLine?,
  breaks: u64,
  deletes_space: Bool,
) {
  marks = each(">", ">>")
  line = drawn.map(reroute => Text(unicode.trim(reroute.line()))) else "Here's the reroute plan:"
  pieces = flowed(line, breaks, deletes_space).lines().map(piece => "{marks} {piece}")
  header = "Content-Type: text/plain; format=flowed{if deletes_space { "; delsp=yes" } else { "" }}"

  // A blank line, or a quote of another depth, is never joined to its neighbour.
  above = each("{marks} ", ">>> It said ")
  sent = "{header}\n\n{above}\n{pieces.join("\n")}\n"
  if drawn is none {
    expect dated_content(sent) == :no_changes
  } else {
    expect dated_content(sent) is :unusable(:mistake(:quoted(:reroute, 2)))
  }

  expect dated_content("{sent}Reroute W1") is :unusable(:mistake(:malformed(:reroute, number)))
    and number == pieces.size + 2
}

test "a stray space in flowed text doesn't hide a path's end or an earlier message" {
  ending = each(
    "\nAnn",
    "-- \nAnn",
    "> A quote \nAnn",
    "-----Original Message----- \nAnn wrote \n\nReroute W2: A C",
    "{"_".repeat(32)}\nReroute W2: A C",
    "From: Ann \nSent: Monday \n\nReroute W2: A C",
  )
  rest = "In-Reply-To: <a>\nContent-Type: text/plain; format=flowed\n\nReroute W1: A \nB \n{ending}"
  expect dated_content(rest.replace("\n", each("\n", "\r\n"))) == rerouting([("W1", "A B")])
}

expect dated_content("\nHello, \nReroute W1: A B") == rerouting([("W1", "A B")])

// A part of a message that says something, in a form that isn't read.
table Unread | header: Str {
  html       | "Content-Type: text/html"
  rich_text  | "Content-Type: text/enriched"
  signed     | "Content-Type: application/pkcs7-mime"
  outlook    | "Content-Type: application/ms-tnef"
  scan       | "Content-Type: image/png"
  text_file  | "Content-Disposition: attachment; filename=ecn.txt"
  forward    | "Content-Type: message/rfc822\n\nSubject: ECN 1"
}

table Blank | part: Str {
  empty     | "Content-Type: text/plain\n\n"
  no_break  | "Content-Type: text/plain\n\n\u{a0}\n"
  encoded   | "Content-Transfer-Encoding: quoted-printable\n\n=20"
}

type Multipart = mixed | alternative | related | signed | encrypted
data Wrapper { kind: Multipart, before: Blank?, after: Blank? }

// Puts a part inside each wrapper in turn.
fn nested(part: Str, wrappers: [Wrapper]) -> Text {
  var whole = Text(part)
  for Wrapper { kind, before, after } in wrappers {
    parts = [before?.part, whole[..], after?.part].filter_map(inner => inner)
    whole = multipart(kind.name, parts.map(inner => Text(inner))) + "\n"
  }

  whole
}

type Wrappers = List<Wrapper> where it.size <= 5

test "a message whose plain text is blank or missing is only empty if it holds nothing else" (
  unread: Unread,
  blank: Blank,
  wrappers: Wrappers,
) {
  expect dated_content(nested("{unread.header}\n\nReroute W1: A B", wrappers))
    is :unusable(:not_plain_text)
  expect dated_content(nested(blank.part, wrappers)) == :no_changes
}

test "only a message with a parent skips an earlier message" {
  body = "From: Ann\nDate: Monday\n\nReroute W1: A B"
  expect dated_content("{each("In-Reply-To", "References")}: <a>\n\n{body}") == :skipped_changes
  expect dated("Subject: Re: ECN 1\n\n{body}")
    == (
      :unusable(:mistake(:below_earlier_message(:reroute, 4))),
      :wording(["Reroute", "W1:", "A", "B"]),
    )
}

test "a forward never skips its reroutes, and a reply to one does" {
  parent = "{each("In-Reply-To", "References")}: <a>"
  tag = each("", "[shop] ", "[EXTERNAL][shop]")
  (subject, is_forward) = each(
    ("Fwd: ECN 1", true),
    ("FW: Re: ECN 1", true),
    ("Fw : ECN 1", true),
    ("[Fwd: ECN 1]", true),
    ("=?utf-8?Q?Fwd=3A_=C3=84?=", true),
    ("WG: ECN 1\nX-Forwarded-Message-Id: <a>", true),
    ("Re: Fwd: ECN 1", false),
    ("Main FW: ECN 1", false),
    ("FW", false),
  )
  content =
    dated_content("{parent}\nSubject: {tag}{subject}\n\nFrom: Ann\nDate: Monday\nReroute W1: A B")
  if is_forward {
    expect content is :unusable(:mistake(:below_earlier_message(:reroute, 3)))
  } else {
    expect content == :skipped_changes
  }
}

table TagPiece | chars: Str {
  word         | "ecn"
  colon        | ":"
  space        | " "
  reply        | "Re: "
  accented     | "Ä"
  round        | "("
  inner_tag    | "[spam: 5]"
}

table Subject | chars: Str          | is_forward: Bool {
  forward     | "Fwd: ECN 1"        | true
  outlook     | "fw : Re: [a:b]"    | true
  netscape    | "[Fwd: ECN 1]"      | true
  reply       | "Re: Fwd: ECN 1"    | false
  tagged      | "Re: [a:b] FW: ECN" | false
  prose       | "Main FW: ECN 1"    | false
  renamed     | "ECN [was: Fwd: 1]" | false
  tag_inside  | "ECN [rev:2] FW: 1" | false
  blank       | ""                  | false
}

test "whatever tags a subject begins with, what follows them says whether it's a forward" (
  tags: List<(List<TagPiece>, Bool)>,
) {
  subject = each(Subject.all)
  written = tags.map(((pieces, has_space)) => {
    "[{pieces.map(piece => piece.chars).join("")}]{if has_space { " " } else { "" }}"
  })

  expect (with_header("Subject: {written.join("")}{subject.chars}").role is :forward)
    == subject.is_forward
}

test "a message is an automatic reply exactly if Auto-Submitted's keyword says so" {
  (keyword, is_automatic) = each(
    ("auto-replied", true),
    ("AUTO-Replied", true),
    ("auto-generated", false),
    ("auto-replied-to", false),
    ("no", false),
  )
  before = each(
    "Auto-Submitted:",
    "auto-submitted:\n\t(auto-replied) ",
    "Auto-Submitted: auto-generated\nAUTO-SUBMITTED: ",
  )
  after = each(
    "",
    ";a=b",
    " ; was=auto-replied",
    "(away; back soon)",
    "\n (auto-replied",
    "\nAuto-Submitted: auto-generated",
  )
  expect with_header("{before}{keyword}{after}").role.is_automatic == is_automatic
}

test "an automatic reply only counts as a reply if it names a parent, and may be a forward" {
  (header, role) = each(
    ("In-Reply-To: <a>", Role.automatic_reply),
    ("Subject: Re: ECN 1", Role.automatic_without_parent),
    ("In-Reply-To: <a>\nSubject: Fwd: ECN 1", Role.forward),
  )
  expect with_header("Auto-Submitted: auto-replied\n{header}").role == role
}

test "a notice that may have lost some of its text is unusable" {
  rest = each(
    "Content-Type: multipart/mixed; boundary=cut\n\n--cut\n\nReroute W1: A B",
    "Content-Transfer-Encoding: base64\n\nUmVyb3V0ZSBX*TogQSBC",
    "Content-Type: text/plain; charset=martian\n\nReroute W1: A Ä",
  )
  expect dated_content(rest) is :unusable(:broken_structure(_) | :damaged(_))
}

test "an attachment only counts if it has a reroute, and never gets a reply refused" (
  attachment: Attachment,
  drawn: RerouteLine?,
  comes_first: Bool,
) {
  (thread, is_reply) =
    each(("", false), ("References: <a>\nSubject: Fwd: ECN\n", false), ("References: <a>\n", true))
  has_own = each(false, true)
  text = plain(if has_own { "Reroute W1: A B" } else { "FYI" })
  part = attachment.holding(drawn.map(reroute => reroute.line()) else "Here's the reroute plan:")
  (content, fingerprint) =
    dated(thread + multipart("mixed", if comes_first { [part, text] } else { [text, part] }))
  is_found = drawn is not none and attachment.form.is_searched
  if is_found and not is_reply {
    expect content is :unusable(:attached(:reroute))
  } else if is_found and not has_own {
    expect content == :skipped_changes
  } else {
    expect (content, fingerprint) == dated(thread + text)
  }
}

test "text that has a file name is the message's own if there's no other" {
  named = "Content-Type: text/plain; name=body.txt\n\nReroute W1: A B"
  drawing = file("application/pdf", "drawing.pdf", "%PDF-1.4")
  expect dated_content(each(named, multipart("mixed", [named, drawing])))
    == rerouting([("W1", "A B")])
}

test "an attached email is searched, though it's malformed or very deep" {
  encoded = "Content-Type: message/rfc822\nContent-Transfer-Encoding: quoted-printable\n\n"
  (before, after) = each(("Subject: ECN 1\n", "\nTo: bo\n\nHello"), (encoded.repeat(500), ""))
  expect dated_content(covered("FYI", ["{encoded}{before}Reroute W1: A B{after}"]))
    is :unusable(:attached(:reroute))
  expect dated_content(covered("FYI", ["{encoded}{before}It rubs.{after}"])) == :no_changes
}

test "a malformed email that's attached only makes a difference if it has a reroute" {
  (before, after) = each(
    ("", "\nTo: bo\n\nHello"),
    ("Content-Type: multipart/mixed; boundary=y\n\n--y\n\nHello\n--y--\n--y\n\n", "\n--y--"),
  )
  harmless = attached_email("{before}It rubs.{after}")
  notice = attached_email("{before}Reroute W2: A C{after}")
  is_nested = each(false, true)
  both = [harmless, notice].map(part => {
    covered("Reroute W1: A B", [
      if is_nested { attached_email(covered("FYI", [part])) } else { part },
    ])
  })

  (without, with_reroute) = (both[0], both[1])

  expect dated_content(without) == rerouting([("W1", "A B")])
  expect dated_content(with_reroute) is :unusable(:attached(:reroute))

  // It's no excuse for the message's own damage, and a reply is held to account for both.
  expect dated_content("A stray line\n{without}") is :unusable(:broken_structure(_))
  expect dated_content(without.trim_suffix("--")) is :unusable(:broken_structure(_))
  expect dated_content("In-Reply-To: <a>\n{without}") is :unusable(:broken_structure(_))
}

test "an attached email with too many parts can't hide the attachment after it" {
  crowded = attached_email(multipart("mixed", List.filled(10_000, Text("\nHello"))))
  expect dated_content(covered("FYI", [crowded, attached_email(plain("Reroute W1: A B"))]))
    is :unusable(:broken_structure(_))
}

test "whichever lines of its attachment are lost, a message gains no reroute from it" (
  attachment: Attachment,
  lost: List<u8>,
) {
  (header, body) =
    attached_email(covered("FYI", [attachment.holding("Reroute W1: A B")])).cut_text("\n\n")
  var lines = (body else "").lines()
  for at in lost {
    if at < lines.size { _ = lines.remove(at) }
  }

  expect dated_content(covered("FYI", ["{header}\n\n{lines.join("\n")}"])) is :no_changes
    | :unusable(:attached(:reroute))
}

test "an attached recut counts as a reroute does, and is only named if there's no reroute" (
  attachment: Attachment,
  drawn: RerouteLine,
) {
  recut = attachment.holding(drawn.as_recut())
  alone = covered("FYI", [recut])
  if attachment.form.is_searched {
    expect dated_content(alone) is :unusable(:attached(:recut))
    expect dated_content("References: <a>\n{alone}") == :skipped_changes
  } else {
    expect dated_content(alone) == :no_changes
  }

  expect dated_content(covered("FYI", [recut, attached_email(plain("Reroute W1: A B"))]))
    is :unusable(:attached(:reroute))
}

expect Notice.parse(1, "Subject: ECN 1\n\nRecut W1: 5").content is :unusable(:no_date)

// Lines that matter to a notice, and prose that could be taken for part of an encoded file.
table Line   | chars: Str {
  begin      | "begin 300 mm from J1."
  begin_long | "begin 1250 along the board"
  capitals   | "MIND THE NEW BRACKET, AND KEEP THE SLEEVES CLEAR OF IT AT P1."
  end        | "end"
  blank      | ""
  prose      | "Grüße = regards"
  reroute    | "Reroute W1: A B"
  shouted    | "REROUTE W2: A C"
  recut      | "RECUT W1: 504"
  garbled    | "MAYBE REROUTE W3: A D, AND KEEP THE SLEEVE CLEAR OF IT AT P1."
  resubmit   | "RESUBMIT:"
  quote      | "> RECUT W2: 504"
  divider    | "________________________________"
}

// Nothing is taken for a file in text that's sent in Base64.
fn in_base64(text: Str) -> Text { "Content-Transfer-Encoding: base64\n\n{codec.base64(text)}" }

test "all of a plain text is read, just as if it were sent in Base64" (
  above: List<Line>,
  between: List<Line>,
  below: List<Line>,
) {
  lines = above + [Line.begin] + between + [each(Line.capitals, Line.end)] + below
  text = lines.map(line => line.chars).join(each("\n", "\r\n"))
  html = "Content-Type: text/html\n\nHello"
  expect dated(plain(text)) == dated(in_base64(text))
  expect dated("In-Reply-To: <a>\n{multipart("alternative", [plain(text), html])}")
    == dated("In-Reply-To: <a>\n{in_base64(text)}")
  expect dated(covered("FYI", [attached_email(plain(text))]))
    == dated(covered("FYI", [attached_email(in_base64(text))]))
}

test "a change is read even between lines that are just like a uuencoded file's" {
  line = each(Line.shouted, :recut, :garbled, :resubmit, :quote, :divider)
  text = "begin 644 ecn.pdf\n{line.chars}\n{Line.capitals.chars}\n`\nend\n{Line.reroute.chars}"
  expect dated(plain(text)) == dated(in_base64(text))
}

// This is "Reroute W2: A C" and then spaces, which fill one line.
const uuencoded = "M4F5R;W5T92!7,CH@02!#" + "(\"`@".repeat(10)

test "a real uuencoded file is an attachment, even if it's cut short" {
  (name, ending) = each(
    ("ecn.txt", "`\nend\n"),
    ("ECN 104.txt", ""),
    ("board.pdf", "\nend\n"),
    ("board.pdf", ""),
    ("board", "`\nend\n"),
    ("board", " \nend\n"),
  )
  block = "begin 644 {name}\n{uuencoded}\n{ending}".replace("\n", each("\n", "\r\n"))
  expect dated_content("\n{block}") is :unusable(:not_plain_text)

  // It's no plain version of some HTML.
  versions = multipart("alternative", [plain(block), "Content-Type: text/html\n\nReroute W1: A B"])
  expect dated_content(covered("FYI", [versions])) is :unusable(:not_plain_text)

  // It ends the path above it, and the prose below it is still read.
  below = "{Line.begin.chars}\nReroute W3: A D\n\n{Line.capitals.chars}"
  content = dated_content("\nReroute W1: A B\n{block}{below}")
  if name.ends_with(".txt") {
    expect content is :unusable(:attached(:reroute))
  } else {
    expect content == rerouting([("W1", "A B"), ("W3", "A D")])
  }
}

type Versions = List<Line> where 1 <= it.size <= 4

test "the last plain version is read, unless an earlier one has other changes" (
  versions: Versions,
  has_footer: Bool,
) {
  thread = each("", "In-Reply-To: <a>\n")
  html: List<Text> = ["Content-Type: text/html\n\nReroute W9: A B"]
  parts = versions.map(line => plain("Hello,\n\n{line.chars}"))
  all = multipart("alternative", parts + html)
  whole = if has_footer { multipart("mixed", [all, plain("A list's footer")]) } else { all }
  last = versions.size - 1
  changes = versions.filter(line => line is :reroute | :shouted | :recut | :garbled | :quote)
  if changes.any(line => line != versions[last])
      or (versions.has(:resubmit) and versions[last] is not :resubmit) {
    expect dated_content(thread + whole) is :unusable(:damaged(_))
  } else {
    footer = if has_footer { "\n\nA list's footer" } else { "" }
    expect dated(thread + whole) == dated(thread + parts[last] + footer)
  }

  // In an attached email, they're all searched.
  expect (dated_content(covered("FYI", [attached_email(whole)])) is :no_changes)
    == changes.is_empty()
}
