// Tells a file that's uuencoded in a text from prose that only starts like one, and cuts it out.
import extra/mime
import ./change_lines { kind_it_looks_like }
import ./text_lines { lines_of, own_line_count }
import ./wording

// Every such file starts with a line like "begin 644 drawing.pdf", so this rules out most mail.
pub fn may_have_files(message: mime.Part) -> Bool { message.body.contains("begin") }

// Whether any line looks like a change, must be read as one, resubmits or starts an earlier
// message.
fn has_line_that_matters(text: Str) -> Bool {
  lines = lines_of(text)
  lines.any(line => kind_it_looks_like(line) is not none)
    or not wording.of_lines(lines).is_empty()
    or own_line_count(lines) < lines.size
}

// mime finds a uuencoded file wherever a line such as "begin 300 mm from J1." has certain capitals
// below it. A real one has a name with an extension, or the last two lines that an encoder writes.
// Even then it's read as text if it has a line that matters to a notice.
fn is_real_file(block: mime.Part) -> Bool {
  text = block.body.utf8_lossy()
  has_extension = block.headers.file_name()?.cut_last('.').1 is some(extension)
    and extension.bytes.any(byte => byte.is_letter())
    and not extension.has(' ')
  is_closed = text.last_bytes(16).lines() is [.., "`" | " ", "end"]
  (has_extension or is_closed) and not has_line_that_matters(text)
}

// Cuts a text into the pieces around its real files. There are none if it's nothing but files.
pub fn around_files(part: mime.Part) -> List<mime.Part> {
  files = part.attachments().filter(file => file.start >= part.body_start and is_real_file(file))
  if files.is_empty() { return [part] }
  starts = [part.body_start] + files.map(file => file.end)
  ends = files.map(file => file.start) + [part.end]
  var pieces = List<mime.Part>()
  for at, start in starts {
    body = part.body[start - part.body_start..ends[at] - part.body_start]
    if body.trim().is_empty() { continue }
    pieces.push(mime.Part { ..part, body, start, body_start: start, end: ends[at] })
  }

  pieces
}
