// A small board for the tests.
//
//   D ------- C
//   |    M    |   300 mm
//   A ------- B
//     400 mm
import codec
import ./board { Board, Change, Changes, Peg, Route, Wire }

pub fn route(names: Str) -> Route { names.words().map(name => Text(name)) }

pub fn reroutes(paths: [(Str, Str)]) -> Changes {
  Map.of(paths, ((wire, names)) => (Text(wire), Change { path: route(names) }))
}

pub fn sample_pegs() -> Map<Text, Peg> {
  Map.of_pairs([
    ("A", Peg { x: 0, y: 0 }),
    ("B", Peg { x: 400, y: 0 }),
    ("C", Peg { x: 400, y: 300 }),
    ("D", Peg { x: 0, y: 300 }),
    ("M", Peg { x: 200, y: 150 }),
  ])
}

// W1 may be 650 to 750 mm long, and W2 may be 300 to 500 mm long.
pub fn sample_board() -> Board {
  Board(
    sample_pegs(),
    Map.of_pairs([
      ("W1", Wire { cut: 700, tolerance: 50, path: route("A B C") }),
      ("W2", Wire { cut: 400, tolerance: 100, path: route("A B") }),
    ]),
  )
}

// One message of an mbox file, sent on a day of January 2027. `header` has any further fields.
pub fn email(id: Str, day: Int, body: Str, header: Str = "") -> Text {
  "From ann@shop.example Mon Jan  4 09:00:00 2027\nFrom: ann@shop.example\nSubject: ECN {id}\n"
    + "Date: {day} Jan 2027 09:00 +0000\nMessage-ID: <{id}>\n{header}\n{body}\n\n"
}

// The rest are parts of a message, each with its header.

pub fn plain(text: Str) -> Text { "Content-Type: text/plain; charset=utf-8\n\n{text}" }

pub fn file(content_type: Str, name: Str, bytes: [u8]) -> Text {
  "Content-Type: {content_type}\nContent-Disposition: attachment; filename={name}\n"
    + "Content-Transfer-Encoding: base64\n\n{codec.base64(bytes)}\n"
}

pub fn text_file(bytes: [u8]) -> Text { file("text/plain; charset=utf-8", "ecn.txt", bytes) }

pub fn attached_email(content: Str) -> Text {
  "Content-Type: message/rfc822\nContent-Disposition: attachment; filename=ecn.eml\n\n"
    + "From: Bo <bo@shop.example>\nSubject: ECN 104\n{content}"
}

pub fn multipart(kind: Str, parts: [Text]) -> Text {
  var number = 0
  while parts.any(part => part.contains("cut{number}x")) { number += 1 }
  boundary = "cut{number}x"
  "Content-Type: multipart/{kind}; boundary={boundary}\n\n"
    + parts.map(part => "--{boundary}\n{part}\n").join("")
    + "--{boundary}--"
}

pub fn covered(text: Str, attachments: [Text]) -> Text {
  multipart("mixed", [plain(text)] + attachments)
}

// Like `email`, for content that has a header of its own.
pub fn mime_email(id: Str, day: Int, content: Str, header: Str = "") -> Text {
  (fields, body) = content.cut_text("\n\n")
  email(id, day, body else "", "{header}{fields}\n")
}
