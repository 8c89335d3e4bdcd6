// Says which parts of a message are shown as its text, and which are earlier versions of that.
//
// mime makes that choice. But as it does, it cuts out whatever might be a uuencoded file, and so
// loses some prose. So it's given a masked message to choose from, and each part that it picks is
// then taken from the real one, and only cut around real files.
import extra/mime
import ./uuencoded

pub fn is_plain_text(part: mime.Part) -> Bool { part.headers.content_type() == "text/plain" }

// The parts that a mail program shows as the message's text, in order.
pub fn shown(message: mime.Part) -> List<mime.Part> {
  if not uuencoded.may_have_files(message) { return message.body_parts("text/plain") }
  chosen = places_of(masked(message).body_parts("text/plain"))
  texts_where(message, part => chosen.has(part.start))
}

// The plain texts that are neither shown nor attached, because a later version stands in for them.
pub fn superseded(message: mime.Part) -> List<mime.Part> {
  if plain_text_count(message) < 2 { return [] }
  mask = masked(message)
  listed = places_of(mask.body_parts("text/plain") + mask.attachments())
  texts_where(message, part => is_plain_text(part) and not listed.has(part.start))
}

fn plain_text_count(part: mime.Part) -> Int {
  if part.is_multipart { return part.parts.sum(inner => plain_text_count(inner)) }
  if is_plain_text(part) { 1 } else { 0 }
}

// The same tree, with each body cut down to one byte, which can't hold a file. To choose, mime only
// needs to know whether a body is blank. A part that's nothing but real files stays as it is, so
// that it doesn't pass for a version of the text.
fn masked(part: mime.Part) -> mime.Part {
  if part.is_multipart {
    return mime.Part { ..part, parts: part.parts.map(inner => masked(inner)) }
  }

  if uuencoded.around_files(part).is_empty() { return part }
  mime.Part { ..part, body: part.body.trim().first_items(1) }
}

// A masked part starts at the same place in the message as the real one, which is how it's found.
fn places_of(parts: [mime.Part]) -> Set<Size> { Set.of(parts.map(part => part.start)) }

// The parts that are wanted, in order and without their uuencoded files.
fn texts_where(part: mime.Part, is_wanted: fn(mime.Part) -> Bool) -> List<mime.Part> {
  from part

  if part.is_multipart {
    return part.parts.flat_map(inner => texts_where(inner, is_wanted))
  }

  if is_wanted(part) { uuencoded.around_files(part) } else { [] }
}
