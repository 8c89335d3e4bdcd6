// Tells a message's own text from its attachments, and finds the plain text in those.
import extra/mime
import ./flowed
import ./wording

fn has_setting(part: mime.Part, name: Str, value: Str) -> Bool {
  part.headers.param_lossy("content-type", name) is some(given)
    and given.equals_no_case_ascii(value)
}

// Takes a part's decoded text, and joins the lines that the mail program wrapped.
pub fn as_typed(part: mime.Part, take text: Text) -> Text {
  if not has_setting(part, "format", "flowed") { return text }
  flowed.unwrap(text, deletes_space: has_setting(part, "delsp", "yes"))
}

fn is_plain_text(part: mime.Part) -> Bool { part.headers.content_type() == "text/plain" }

// mime finds a uuencoded file wherever a line such as "begin 300 mm from J1." has certain capitals
// below it. A real one has a name with an extension, or the last two lines that an encoder writes.
// Even then it's read as text if it has a line that matters to a notice.
fn is_uuencoded_file(block: mime.Part) -> Bool {
  text = block.body.utf8_lossy()
  has_extension = block.headers.file_name()?.cut_last('.').1 is some(extension)
    and extension.bytes.any(byte => byte.is_letter())
    and not extension.has(' ')
  is_closed = text.last_bytes(16).lines() is [.., "`" | " ", "end"]
  (has_extension or is_closed) and not wording.has_line_that_matters(text)
}

// Cuts a text into the pieces around its uuencoded files.
fn around_files(part: mime.Part) -> List<mime.Part> {
  files =
    part.attachments().filter(file => file.start >= part.body_start and is_uuencoded_file(file))
  if files.is_empty() { return [part] }
  starts = [part.body_start] + files.map(file => file.end)
  ends = files.map(file => file.start) + [part.end]
  var pieces = List<mime.Part>()
  for at, start in starts {
    body = part.body[start - part.body_start..ends[at] - part.body_start]
    if body.trim().is_empty() { continue }
    pieces.push(mime.Part { ..part, body, start, body_start: start, end: ends[at] })
  }

  pieces
}

// The same tree, with too little left of each text for mime to find a file in it. A part that's
// nothing but files stays as it is, so that it doesn't pass for a version of the text.
fn outline(part: mime.Part) -> mime.Part {
  if part.is_multipart {
    return mime.Part { ..part, parts: part.parts.map(inner => outline(inner)) }
  }

  if around_files(part).is_empty() { return part }
  mime.Part { ..part, body: part.body.trim().first_items(1) }
}

// The parts that begin at these offsets, in order and without their uuencoded files.
fn parts_at(starts: Set<Size>, part: mime.Part) -> List<mime.Part> {
  from part

  if part.is_multipart { return part.parts.flat_map(inner => parts_at(starts, inner)) }
  if starts.has(part.start) { around_files(part) } else { [] }
}

// The parts that make up the message's text, with any prose that mime would take for a file.
fn shown_parts(message: mime.Part) -> List<mime.Part> {
  if not message.body.contains("begin") { return message.body_parts("text/plain") }
  parts_at(Set.of(outline(message).body_parts("text/plain").map(part => part.start)), message)
}

fn plain_starts(part: mime.Part) -> List<Size> {
  if part.is_multipart { return part.parts.flat_map(inner => plain_starts(inner)) }
  if is_plain_text(part) { [part.start] } else { [] }
}

// The plain texts that are neither shown nor attached, because a later version stands in for them.
pub fn other_versions(message: mime.Part) -> List<Text> {
  starts = plain_starts(message)
  if starts.size < 2 { return [] }
  tree = outline(message)
  listed = Set.of((tree.body_parts("text/plain") + tree.attachments()).map(part => part.start))
  parts_at(Set.of(starts).difference(listed), message)
    .map(part => as_typed(part, part.text_lossy()))
}

// A text file that comes first is shown as if it were the message's text. It's only taken for that
// if the message has no other.
pub fn own_parts(message: mime.Part) -> List<mime.Part> {
  shown = shown_parts(message)
  unnamed = shown.filter(part => part.headers.file_name() is none or not is_plain_text(part))
  if unnamed.is_empty() { shown } else { unnamed }
}

type AttachmentFormat = text | email | other

fn format_of(part: mime.Part) -> AttachmentFormat {
  content_type = part.headers.content_type()

  // A multipart is only listed as an attachment if it couldn't be taken apart.
  if content_type == "text/plain" or content_type.starts_with("multipart/") { return :text }
  if content_type is "message/rfc822" | "message/global" { return :email }
  if content_type != "application/octet-stream" { return :other }

  // That's what a mail program calls any file whose type it doesn't know.
  name = part.headers.file_name()?.lower_ascii() else return :other
  if name.ends_with(".txt") { :text } else if name.ends_with(".eml") { :email } else { :other }
}

// `depth` counts the attached emails that the part is in. An email that's malformed or too deep to
// be taken apart is read as it stands, so that nothing in it is passed over.
fn texts_in(part: mime.Part, depth: Int) -> List<Text> {
  match format_of(part) {
    :other => []
    :text => [as_typed(part, part.text_lossy())]
    :email => {
      limits = mime.Limits {}
      if depth >= limits.max_depth { return [part.text_lossy()] }

      // The outermost is parsed again, to find its own problems and those of the emails in it.
      if depth > 0 and part.parts.first() is some(email) { return texts_in_email(email, depth + 1) }

      bytes = part.decoded_body_lossy()
      (email, problems) = mime.parse(bytes, limits)
      var texts = texts_in_email(email, depth + 1)
      if problems.any(problem => problem is not :missing_final_boundary | :boundary_not_found) {
        texts.push(bytes.utf8_lossy())
      }

      texts
    }
  }
}

fn texts_in_email(email: mime.Part, depth: Int) -> List<Text> {
  (shown_parts(email) + email.attachments()).flat_map(part => texts_in(part, depth))
    + other_versions(email)
}

// The attached plain-text files, and the plain text of each attached email, with its own
// attachments. Each is read as far as it can be decoded.
pub fn attached_texts(message: mime.Part) -> List<Text> {
  attachments = message.attachments()
  if attachments.is_empty() { return [] }
  own_start = own_parts(message).first()?.start
  attachments
    .filter(part => not (own_start is some(start) and part.start <= start < part.end))
    .flat_map(part => texts_in(part, 0))
}

// Whether a message that has these problems would have none if its attached emails were empty.
pub fn is_whole_but_for_emails(
  email: [u8],
  message: mime.Part,
  problems: [mime.RecoverableError],
) -> Bool {
  // Some attachments would then be missing from the tree, and couldn't be searched.
  if problems.has(:too_many_parts) { return false }

  var emptied = List<u8>(), from = 0
  for part in message.attachments() {
    if part.parts.is_empty() { continue }
    emptied.extend(email[from..part.body_start])
    from = part.end
  }

  emptied.extend(email[from..])
  mime.parse(emptied, mime.Limits {}).1.is_empty()
}
