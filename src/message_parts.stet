// Tells a message's own text from its attachments, and finds the plain text in those.
import extra/mime
import ./flowed
import ./text_parts { is_plain_text }

fn has_setting(part: mime.Part, name: Str, value: Str) -> Bool {
  part.headers.param_lossy("content-type", name) is some(given)
    and given.equals_no_case_ascii(value)
}

// Takes a part's decoded text, and joins the lines that the mail program wrapped.
pub fn as_typed(part: mime.Part, take text: Text) -> Text {
  if not has_setting(part, "format", "flowed") { return text }
  flowed.unwrap(text, deletes_space: has_setting(part, "delsp", "yes"))
}

// The text of each plain version that a later one stands in for.
pub fn other_versions(message: mime.Part) -> List<Text> {
  text_parts.superseded(message).map(part => as_typed(part, part.text_lossy()))
}

// The parts that make up the message's own text. A text file that comes first is shown as if it
// were one of them. It's only taken for that if the message has no other.
pub fn own_parts(message: mime.Part) -> List<mime.Part> {
  shown = text_parts.shown(message)
  unnamed = shown.filter(part => part.headers.file_name() is none or not is_plain_text(part))
  if unnamed.is_empty() { shown } else { unnamed }
}

type AttachmentFormat = text | email | other

fn format_of(part: mime.Part) -> AttachmentFormat {
  content_type = part.headers.content_type()

  // A multipart is only listed as an attachment if it couldn't be taken apart.
  if content_type == "text/plain" or content_type.starts_with("multipart/") { return :text }
  if content_type is "message/rfc822" | "message/global" { return :email }
  if content_type != "application/octet-stream" { return :other }

  // That's what a mail program calls any file whose type it doesn't know.
  name = part.headers.file_name()?.lower_ascii() else return :other
  if name.ends_with(".txt") { :text } else if name.ends_with(".eml") { :email } else { :other }
}

// `depth` counts the attached emails that the part is in. An email that's malformed or too deep to
// be taken apart is read as it stands, so that nothing in it is passed over.
fn texts_in(part: mime.Part, depth: Int) -> List<Text> {
  match format_of(part) {
    :other => []
    :text => [as_typed(part, part.text_lossy())]
    :email => {
      limits = mime.Limits {}
      if depth >= limits.max_depth { return [part.text_lossy()] }

      // The outermost is parsed again, to find its own problems and those of the emails in it.
      if depth > 0 and part.parts.first() is some(email) { return texts_in_email(email, depth + 1) }

      bytes = part.decoded_body_lossy()
      (email, problems) = mime.parse(bytes, limits)
      var texts = texts_in_email(email, depth + 1)
      if problems.any(problem => problem is not :missing_final_boundary | :boundary_not_found) {
        texts.push(bytes.utf8_lossy())
      }

      texts
    }
  }
}

fn texts_in_email(email: mime.Part, depth: Int) -> List<Text> {
  (text_parts.shown(email) + email.attachments()).flat_map(part => texts_in(part, depth))
    + other_versions(email)
}

// The attached plain-text files, and the plain text of each attached email, with its own
// attachments. Each is read as far as it can be decoded.
pub fn attached_texts(message: mime.Part) -> List<Text> {
  attachments = message.attachments()
  if attachments.is_empty() { return [] }
  own_start = own_parts(message).first()?.start
  attachments
    .filter(part => not (own_start is some(start) and part.start <= start < part.end))
    .flat_map(part => texts_in(part, 0))
}

// Whether a message that has these problems would have none if its attached emails were empty.
pub fn is_whole_but_for_emails(
  email: [u8],
  message: mime.Part,
  problems: [mime.RecoverableError],
) -> Bool {
  // Some attachments would then be missing from the tree, and couldn't be searched.
  if problems.has(:too_many_parts) { return false }

  var emptied = List<u8>(), from = 0
  for part in message.attachments() {
    if part.parts.is_empty() { continue }
    emptied.extend(email[from..part.body_start])
    from = part.end
  }

  emptied.extend(email[from..])
  mime.parse(emptied, mime.Limits {}).1.is_empty()
}
