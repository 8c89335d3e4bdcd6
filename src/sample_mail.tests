// Writes the mail for the tests.
import codec

// One message of an mbox file, sent on a day of January 2027. Its subject is "ECN" and its id,
// unless it's given one. `header` has any further fields, `answers` has its parents' ids with
// spaces between them, and `written_id` is its whole Message-ID, if that isn't just its id in
// brackets.
pub fn email(
  id: Str?,
  day: Int?,
  body: Str,
  header: Str = "",
  subject: Str? = none,
  answers: Str = "",
  time: Str = "09:00 +0000",
  sender: Str? = "ann@shop.example",
  written_id: Str? = none,
) -> Text {
  var text = "From ann@shop.example Mon Jan  4 09:00:00 2027\n"
  if sender is some(address) { text.add("From: {address}\n") }
  text.add(
    if subject is some(given) { "Subject: {given}\n" } else { "Subject: ECN {id else ""}\n" }
  )
  if day is some(number) { text.add("Date: {number} Jan 2027 {time}\n") }
  if id is some(own) {
    text.add(
      if written_id is some(given) { "Message-ID: {given}\n" } else { "Message-ID: <{own}>\n" }
    )
  }

  if not answers.is_empty() { text.add("In-Reply-To: <{answers.replace(" ", "> <")}>\n") }
  "{text}{header}\n{body}\n\n"
}

// Like `email`, for content that has a header of its own.
pub fn mime_email(
  id: Str,
  day: Int,
  content: Str,
  header: Str = "",
  subject: Str? = none,
  answers: Str = "",
) -> Text {
  (fields, body) = content.cut_text("\n\n")
  email(id, day, body else "", "{header}{fields}\n", subject, answers)
}

// The rest are parts of a message, each with its header.

pub fn plain(text: Str) -> Text { "Content-Type: text/plain; charset=utf-8\n\n{text}" }

pub fn file(content_type: Str, name: Str, bytes: [u8]) -> Text {
  "Content-Type: {content_type}\nContent-Disposition: attachment; filename={name}\n"
    + "Content-Transfer-Encoding: base64\n\n{codec.base64(bytes)}\n"
}

pub fn text_file(bytes: [u8]) -> Text { file("text/plain; charset=utf-8", "ecn.txt", bytes) }

pub fn attached_email(content: Str) -> Text {
  "Content-Type: message/rfc822\nContent-Disposition: attachment; filename=ecn.eml\n\n"
    + "From: Bo <bo@shop.example>\nSubject: ECN 104\n{content}"
}

pub fn multipart(kind: Str, parts: [Text]) -> Text {
  var number = 0
  while parts.any(part => part.contains("cut{number}x")) { number += 1 }
  boundary = "cut{number}x"
  "Content-Type: multipart/{kind}; boundary={boundary}\n\n"
    + parts.map(part => "--{boundary}\n{part}\n").join("")
    + "--{boundary}--"
}

pub fn covered(text: Str, attachments: [Text]) -> Text {
  multipart("mixed", [plain(text)] + attachments)
}
