// Reads the header fields that give a message its place in a thread: its id, its parents, and
// whether it's a reply, a forward or an automatic reply.
import unicode
import extra/mime

const brackets = ascii_set("<>")

// Splits a field into words, and leaves out its comments. An id in angle brackets is one word, even
// if it was folded. Returns none if a comment never ends.
fn words_in_field(value: Str) -> List<Text>? {
  var spaced = "", comment_depth = 0, is_in_brackets = false
  for (at, char) in unicode.char_indices(value) {
    if is_in_brackets {
      is_in_brackets = char != '>'
      if not char.is_space() { spaced.push_char(char) }
      if not is_in_brackets { spaced.push(' ') }
    } else if char == '(' {
      comment_depth += 1
      spaced.push(' ')
    } else if comment_depth > 0 {
      if char == ')' { comment_depth -= 1 }
    } else if char == '<' {
      is_in_brackets = value[at + 1..].cut('<').0.has('>')
      spaced.add(if is_in_brackets { " <" } else { " " })
    } else {
      spaced.push_char(if char == ',' { ' ' } else { char })
    }
  }

  if comment_depth > 0 { none } else { spaced.words().map(word => Text(word)) }
}

fn looks_like_id(word: Str) -> Bool {
  word.starts_with("<") or word.has('@') or word.bytes.any(byte => byte.is_digit())
}

// Some programs leave the angle brackets off an id, and a reply repeats it that way among others
// that have them. But in a field with prose, as in "<1@shop>; from ann@shop", only brackets count.
fn ids_of(value: Str) -> List<Text> {
  if words_in_field(value) is some(words) and words.all(word => looks_like_id(word)) {
    return words.flat_map(word => mime.parse_message_ids("<{word.trim_chars(brackets)}>"))
  }

  mime.parse_message_ids(value)
}

// Mail's standard doesn't allow encoded words in these fields, but some scripts use them.
fn ids_in(headers: mime.Headers, field: Str) -> List<Text> {
  headers.get_all(field).flat_map(value => ids_of(mime.decode_header_text(value)))
}

// A field that has no id in it stands for one as a whole.
fn whole_field(headers: mime.Headers, field: Str) -> Text? {
  value = try headers.get_text(field)
  if value.is_blank() { none } else { Text(value.trim()) }
}

pub fn own_id(headers: mime.Headers) -> Text? {
  ids_in(headers, "message-id").first() else whole_field(headers, "message-id")
}

// A header that makes no sense still marks a reply, which mustn't pass for the start of a thread.
pub fn parent_ids(headers: mime.Headers) -> List<Text> {
  answered = ids_in(headers, "in-reply-to")
  if not answered.is_empty() { return answered }
  parent = ids_in(headers, "references").last()
    else whole_field(headers, "in-reply-to")
    else whole_field(headers, "references")
  if parent is some(id) { [id] } else { [] }
}

// Whether the first colon is that of "Fwd:" or "FW:".
fn says_forward(text: Str) -> Bool {
  (lead, some(_)) = text.cut(':') else return false
  prefix = (lead.cut_last(']').1 else lead).trim().trim_prefix("[")
  prefix.equals_no_case_ascii("fwd") or prefix.equals_no_case_ascii("fw")
}

// The [tag] that a subject begins with, which may hold others.
fn first_tag(subject: Str) -> Str? {
  if not subject.starts_with("[") { return none }
  var depth = 0
  for (at, char) in unicode.char_indices(subject) {
    if char == '[' { depth += 1 }
    if char == ']' { depth -= 1 }
    if depth == 0 { return subject[..=at] }
  }

  none
}

// A forward often names a parent, just as a reply does. Its subject may begin with a list's tags,
// or be one itself, as in "[Fwd: ECN 1]".
fn is_forward(headers: mime.Headers) -> Bool {
  if headers.get("x-forwarded-message-id") is not none { return true }
  subject = headers.get_text("subject") else return false
  var rest = subject.trim()
  while first_tag(rest) is some(tag) {
    if says_forward(tag) { return true }
    rest = rest[tag.size..].trim()
  }

  says_forward(rest)
}

// Skips the spaces and comments that a field begins with.
fn after_comments(value: Str) -> Str {
  var depth = 0
  for (at, char) in unicode.char_indices(value) {
    if char == '(' {
      depth += 1
    } else if depth > 0 {
      if char == ')' { depth -= 1 }
    } else if not char.is_space() {
      return value[at..]
    }
  }

  ""
}

const ends_keyword = ascii_set(" \t;(")

// As in "auto-replied; owner=ann (vacation)". A program that sends notices of its own has another
// keyword here (RFC 3834).
fn says_auto_replied(value: Str) -> Bool {
  after_comments(value).split_in(ends_keyword).first() is some(keyword)
    and keyword.equals_no_case_ascii("auto-replied")
}

fn is_automatic_reply(headers: mime.Headers) -> Bool {
  headers.get_all("auto-submitted").any(value => says_auto_replied(value.utf8_lossy()))
}

// Only a reply repeats what's already in the archive. A forward passes on what may not be, even if
// it names a parent. An automatic reply, such as a bounce, only counts as a reply if it names one.
pub table Role             | is_reply: Bool | is_automatic: Bool {
  fresh                    | false          | false
  reply                    | true           | false
  forward                  | false          | false
  automatic_reply          | true           | true
  automatic_without_parent | false          | true
}

// A message that has the marks of both a forward and an automatic reply is a forward.
pub fn role_of(headers: mime.Headers, parents: [Text]) -> Role {
  claim (result is :forward) == is_forward(headers)
  claim (result is :fresh | :reply) == not (is_forward(headers) or is_automatic_reply(headers))
  claim result.is_reply == not (is_forward(headers) or parents.is_empty())

  if is_forward(headers) { return :forward }
  if is_automatic_reply(headers) {
    return if parents.is_empty() { :automatic_without_parent } else { :automatic_reply }
  }

  if parents.is_empty() { :fresh } else { :reply }
}
