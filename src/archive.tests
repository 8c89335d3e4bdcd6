import ./generators/header_encodings { Encoding }
import ./sample_mail { covered, email, mime_email, text_file }

fn notices_in(file: [u8]) -> List<Notice> {
  var chunks = file.chunks(7).map(chunk => copy chunk).reversed()
  read_notices(() => chunks.pop())
}

fn numbered_ids(file: Str) -> List<Text> {
  notices_in(file).map(notice => "{notice.number} {notice.id else "-"}")
}

expect notices_in("").is_empty()
expect notices_in("Reroute W1: A B\n") fails mbox.FormatError {}
expect numbered_ids(email("b", 2, "Reroute W1: A B") + email("a", 1, "Thanks")) == ["1 b", "2 a"]

test "a notice that was archived twice is read once" {
  first = email("a", 1, "Reroute W1: A B")
  second = email("a", 1, "Reroute W1: A B\n\nA mailing list's footer", "Status: RO\n")
  expect numbered_ids(first + second + email("b", 2, "Thanks")) == ["1 a", "3 b"]
}

test "another notice with the same id is unusable, and can't be a reply's parent" {
  other = each(
    email("a", 1, "Reroute W1: A C"),
    email("a", 2, "Reroute W1: A B"),
    email("a", 1, "Reroute W1: A B", answers: "z"),
  )
  notices = notices_in(email("a", 1, "Reroute W1: A B") + other)
  expect notices[0].content is :request(_)
  expect notices[1].content == :unusable(:reused_id(1)) and notices[1].id is none
}

test "a copy of a notice that reused an id is dropped too" {
  first = email("a", 1, "Reroute W1: A B")
  second = email("a", 1, "Reroute W1: A C\nReroute W2: A D")
  again = email("a", 1, "Reroute W2: A D\nReroute W1: A C")
  third = each(
    email("a", 1, "Reroute W1: A C\nReroute W2: A M"),
    email("a", 2, "Reroute W1: A C\nReroute W2: A D"),
    email("a", 1, "Reroute W1: A C\nReroute W2: A D", answers: "z"),
  )
  expect numbered_ids(first + second + again + third + second) == ["1 a", "2 -", "4 -"]
}

test "two notices with one id are both listed, though they have a mistake on the same line" {
  mistake = each("*Reroute W2:* A C", "From: Ann\nDate: Monday\nReroute W2: A C", "Reroute W2 A C")
  first = email("a", 1, "Reroute W1: A B C\n\n{mistake}")
  second = email("a", 1, "Reroute W1: A D C\n\n{mistake}")
  expect numbered_ids(first + second) == ["1 a", "2 -"]
}

table Form | before_path: Str {
  plain    | "Reroute W2:"
  no_colon | "Reroute W2"
  bold     | "*Reroute W2:*"
  mid_line | "Please reroute W2:"
  repeated | "Reroute W1:"
  below    | "From: Ann\nDate: Monday\nReroute W2:"
}

test "a second notice with one id is dropped exactly if its reroutes are the same" {
  form = each(Form.all)
  (w1, w2) = (each("A B C", "A D C"), each("A\nC", "A C", "A\nD", "D C"))
  footer = each("", "\n\nA list's footer", "\n{"_".repeat(32)}\nA list's footer")
  first = email("a", 1, "Reroute W1: A B C\n\n{form.before_path} A\nC")
  second = email("a", 1, "Reroute W1: {w1}\n\n{form.before_path} {w2}{footer}")
  is_same = w1 == "A B C" and w2.replace("\n", " ") == "A C"
  expect numbered_ids(first + second).size == if is_same { 1 } else { 2 }
}

table Unusable | zone: Str | before_path: Str {
  undated      | "IST"     | "\nReroute W1:"
  html         | "GMT"     | "Content-Type: text/html\n\n<b>Reroute</b> W1:"
  bad_charset  | "GMT"     | "Content-Type: text/plain; charset=martian\n\nReroute Ä:"
  cut_short    | "GMT"     | "Content-Type: multipart/mixed; boundary=x\n\n--x\n\nReroute W1:"
  in_header    | "GMT"     | "Reroute W1:"
  in_heading   | "GMT"     | "\nFrom: reroute W1:"
}

fn Unusable.email(self, path: Str) -> Text {
  "From ann@shop.example Mon Jan  4 09:00:00 2027\nMessage-ID: <a>\n"
    + "Date: 4 Jan 2027 09:00 {@zone}\n{@before_path} {path}\nSent: today\n\nAnn\n\n"
}

test "two unusable notices with one id are both listed, unless one is a copy" {
  form = each(Unusable.all)
  first = form.email("A P1 2C")
  expect notices_in(first)[0].content is :unusable(_)
  expect numbered_ids(first + form.email(each("A D C", "A P2 2C", "A P12 C"))) == ["1 a", "2 -"]
  expect numbered_ids(
    first + first.replace("Message-ID", "Status: RO\nMessage-ID").replace("\n", "\r\n")
  ) == ["1 a"]
}

test "a second message with an attached reroute is dropped exactly if all its reroutes are the same" {
  (own, attached) = (each("A B", "A C"), each("A D", "A M"))
  quote = each("", "> ")
  first = covered("Reroute W1: A B", [text_file("{quote}Reroute W2: A D")])
  second =
    covered("Reroute W1: {own}\n\nA list's footer", [text_file("{quote}Reroute W2: {attached}")])
  expect numbered_ids(mime_email("a", 1, first) + mime_email("a", 1, second))
    == if own == "A B" and attached == "A D" { ["1 a"] } else { ["1 a", "2 -"] }
}

test "a second forward with one id is dropped exactly if it quotes the same reroutes" {
  path = each("A B", "A\n> B", "A C", "A B\n> C")
  forward = "X-Forwarded-Message-Id: <z>\n"
  first = email("a", 1, "FYI\n> Reroute W1: A B", forward)
  second = email("a", 1, "FYI\n> Reroute W1: {path}\n\nA list's footer", forward)
  expect numbered_ids(first + second) == if path.has('C') { ["1 a", "2 -"] } else { ["1 a"] }
}

test "deleted messages and drafts aren't part of the archive" {
  flag = each("X-Status: D\n", "X-Status: T\n", "X-Mozilla-Status: 0009\n")
  expect numbered_ids(email("a", 1, "Reroute W1: A B", flag) + email("b", 2, "Thanks")) == ["1 b"]
}

table Mark        | field: Str                             | hides: Bool {
  seen            | "Status: RO"                           | false
  answered        | "X-Status: AF"                         | false
  deleted         | "x-status: AD"                         | true
  draft           | "X-Status: $$$T"                       | true
  approved        | "X-Status: APPROVED"                   | false
  sent            | "x-status: SENT"                       | false
  delivered       | "X-Status: Delivered"                  | false
  called_draft    | "X-Status: Draft"                      | true
  called_deleted  | "X-Status: DELETED"                    | true
  mozilla_read    | "X-Mozilla-Status: 0001"               | false
  mozilla_deleted | "X-Mozilla-Status: 0009"               | true
  gmail_inbox     | "X-Gmail-Labels: Inbox,Drafting,Sent"  | false
  gmail_own_label | "X-Gmail-Labels: ECN/Drafts,Trash bin" | false
  gmail_draft     | "X-Gmail-Labels: Archived,Drafts"      | true
  gmail_trash     | "X-Gmail-Labels: Opened,\n Trash,ECN"  | true
}

test "a message is left out exactly if its header marks it as deleted or a draft" (
  marks: List<Mark>,
  in_body: Mark,
) {
  header = marks.map(mark => "{mark.field}\n").join("")
  expect notices_in(email("a", 1, in_body.field, header)).is_empty()
    == marks.any(mark => mark.hides)
}

table Label | written: Str             | hides: Bool {
  inbox     | "Inbox"                  | false
  accented  | "Änderungen"             | false
  below     | "ECN/Drafts"             | false
  longer    | "Trash bin"              | false
  drafts    | "Drafts"                 | true
  trash     | "Trash"                  | true
  commas    | `"ECN, Drafts, 2026"`    | false
  quotes    | `"5"" clip, Trash, old"` | false
  inches    | `5" clip`                | false
}

test "a message is left out exactly if a label says so, however its labels are encoded" (
  labels: List<Label>,
  encoding: Encoding,
) {
  comma = each(",", ",\n ")
  plainly = labels.map(label => label.written).join(comma)
  one_by_one = labels.map(label => encoding.of(label.written)).join(comma)
  value = each(plainly, one_by_one, encoding.of(plainly))
  expect notices_in(email("a", 1, "Reroute W1: A B", "X-Gmail-Labels: {value}\n")).is_empty()
    == labels.any(label => label.hides)
}

expect notices_in(email("a", 1, "Reroute W1: A B", "X-Gmail-Labels: \"ECN,Drafts,Sent\n"))
  .is_empty()

test "the message in which a mail server keeps its own data isn't part of the archive" {
  own_data =
    email("a", 1, "This text is part of the internal format", "X-IMAP: 1798000000 0000000002\n")
  expect numbered_ids(own_data + email("b", 2, "Thanks")) == ["1 b"]
}

test "a second notice with one id is dropped exactly if its recuts are the same" {
  (recut, is_same) = each(
    ("Recut W1: 504", true),
    ("RECUT W1: 504.0 mm\nA list's footer", true),
    ("Recut W1: 504.001", false),
    ("Recut W1: 504 +/- 50", false),
    ("Recut W2: 504", false),
    ("", false),
  )
  time = each("09:00 +0000", "09:00 IST")  // The second leaves them with no date.
  lead = each(Text(""), email("a", 1, "It has the id first."))
  both = email("a", 1, "Reroute W1: A C\nRecut W1: 504", time: time)
    + email("a", 1, "Reroute W1: A C\n{recut}", time: time)
  expect notices_in(lead + both).size - notices_in(lead).size == if is_same { 1 } else { 2 }
}

test "recuts that can't be used are compared word for word, up to the end of their line" {
  before = each("*Recut W1:*", "> Recut W1:", "From: Ann\nDate: Monday\nRecut W1:")
  length = each("504", "505")
  expect numbered_ids(email("a", 1, "{before} 504") + email("a", 1, "{before} {length}\nA footer"))
    == if length == "504" { ["1 a"] } else { ["1 a", "2 -"] }
}

test "a notice that resubmits is never a copy of one that doesn't" {
  rest = each("Thanks", "Recut W1: 504", "*Recut W1:* 504")
  time = each("09:00 +0000", "09:00 IST")
  lead = each(Text(""), email("a", 1, "It has the id first.", answers: "z"))
  resubmitting = email("a", 1, "Resubmit:\n{rest}", time: time)
  all = resubmitting + email("a", 1, "Hello,\n{rest}", time: time) + resubmitting
  expect notices_in(lead + all).size - notices_in(lead).size == 2
}

test "a second forward or automatic reply with one id is dropped exactly if its changes are the same" {
  mark = each("X-Forwarded-Message-Id: <z>\n", "Auto-Submitted: auto-replied\n")
  length = each("504.0", "505")
  first = email("a", 1, "Recut W1: 504", mark)
  expect numbered_ids(first + email("a", 1, "Recut W1: {length}\nA footer", mark))
    == if length == "505" { ["1 a", "2 -"] } else { ["1 a"] }
  expect numbered_ids(first + email("a", 1, "Recut W1: 504")) == ["1 a", "2 -"]
}
