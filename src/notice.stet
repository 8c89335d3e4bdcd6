// Reads one email as a change notice.
import sha256
import unicode
import zone
import extra/mime
import ./board { Change }
import ./change_lines { ChangeKind, any_line_looks_like, any_line_looks_like_change }
import ./message_parts {
  as_typed, attached_texts, is_whole_but_for_emails, other_versions, own_parts,
}
import ./notice_text { Request }
import ./text_parts { is_plain_text }
import ./thread { Role, own_id, parent_ids, role_of }
import ./wording

pub data Notice {
  number: Int,  // its place in the archive, from 1
  id: Text?,
  parent_ids: List<Text>,
  role: Role,
  sent: Moment?,
  sender: Text,
  subject: Text,
  content: Content,
}

// A forward or an automatic reply may repeat an old notice, with nothing to say whose words those
// are.
pub spec fn may_change_board(notice: Notice) -> Bool { notice.role is :fresh | :reply }

pub type Content =
  | request(Request)
  | no_changes
  | skipped_changes  // It's a reply with none of its own, but it quotes or attaches some.
  | unusable(Flaw)

// Each flaw in a message keeps enough of it to tell a copy from another notice with the same id.
pub type Flaw =
  | damaged(Text, words: Digest)
  | not_plain_text(words: Digest)
  | forward(SortedRequest)
  | automatic_reply(SortedRequest)
  | no_date(SortedRequest)
  | mistake(notice_text.Mistake, wording: List<Text>)
  | attached(ChangeKind, wording: List<Text>)
  | reused_id(first_number: Int)

pub type Digest = [u8; 32]

// A request with its changes in the order of their wires' names.
pub data SortedRequest { changes: List<(Text, Change)>, resubmits: Bool = false }

pub fn sorted(request: Request) -> SortedRequest {
  claim every wire, change in request.changes { result.changes.has((wire, change)) }
  claim every (wire, change) in result.changes { request.changes.get(wire) == change }
  claim result.resubmits == request.resubmits

  changes = request.changes.map((wire, change) => (copy wire, copy change))
  SortedRequest {
    changes: changes.sorted_by(((wire, _)) => wire[..]),
    resubmits: request.resubmits,
  }
}

// There's no telling where the changes are in a body that can't be read, so all of its words
// count. They aren't kept, since it may hold large attachments.
fn digest_of(body: [u8]) -> Digest {
  var hash = sha256.Sha256.new()
  for word in body.words() {
    hash.add(word)
    hash.add(" ")
  }

  hash.digest()
}

// A time with no known zone could be hours out, which is enough to swap two notices.
fn sent_at(headers: mime.Headers) -> Moment? {
  zone.parse_email_date(try headers.get_text("date"))?.moment()
}

fn is_blank(text: Str) -> Bool { unicode.trim(text).is_empty() }

fn holds_anything(part: mime.Part) -> Bool {
  if part.is_multipart { return part.parts.any(inner => holds_anything(inner)) }
  not is_blank(part.text_lossy())
}

// The words of a text's changes, with those in quotes and without.
fn wordings(text: Str) -> (List<Text>, List<Text>) {
  (wording.with_quotes(text), wording.unquoted(text))
}

// Whether another version of a message's text has changes, and they aren't those that are read.
fn has_other_changes(message: mime.Part, text: Str) -> Bool {
  others = other_versions(message).map(version => wordings(version))
  if others.is_empty() { return false }
  own = wordings(text)
  others.any(other => not other.0.is_empty() and other != own)
}

fn body_text(message: mime.Part) -> Text {
  text = own_parts(message)
    .map(part => {
      if not is_plain_text(part) { fail Flaw.not_plain_text(digest_of(message.body)) }

      as_typed(part, part.text_strict()) catch e {
        fail Flaw.damaged("{e}", digest_of(message.body))
      }
    })
    .join("\n\n")

  // All that it says is then in a form that isn't read, as when it's encrypted or in rich text.
  if is_blank(text) and holds_anything(message) {
    fail Flaw.not_plain_text(digest_of(message.body))
  }

  if has_other_changes(message, text) {
    fail Flaw.damaged("its plain-text versions have different changes", digest_of(message.body))
  }

  text
}

// The words of all that's meant as a change, even in a quote or an attachment.
fn whole_wording(text: Text, message: mime.Part) -> List<Text> {
  ([text] + attached_texts(message)).flat_map(each_text => wording.with_quotes(each_text))
}

// A reason only says "recut" if no reroute is at fault.
fn kind_attached(message: mime.Part) -> ChangeKind? {
  texts = attached_texts(message)
  if texts.any(text => any_line_looks_like(:reroute, text)) { return :reroute }
  if texts.any(text => any_line_looks_like(:recut, text)) { :recut } else { none }
}

// A malformed email that's attached is searched, and isn't held against a message that isn't a
// reply.
fn own_problems(
  email: [u8],
  message: mime.Part,
  problems: [mime.RecoverableError],
  role: Role,
) -> List<mime.RecoverableError> {
  is_excused = not problems.is_empty()
    and not role.is_reply
    and is_whole_but_for_emails(email, message, problems)
  if is_excused { [] } else { copy problems }
}

fn content_of(
  message: mime.Part,
  problems: [mime.RecoverableError],
  sent: Moment?,
  role: Role,
) -> Content {
  // A message that's whole and dated has just the changes in its text, unless it has attached
  // others and isn't a reply, or is a forward or an automatic reply. No other has any.
  claim if problems.is_empty()
      and body_text(message) returns text
      and notice_text.parse(text, role) returns written {
    if not role.is_reply and kind_attached(message) is some(kind) {
      result is :unusable(:attached(given, _)) and given == kind
    } else if written.is_empty() {
      result is :no_changes | :skipped_changes
    } else if role is :forward {
      result is :unusable(:forward(_))
    } else if role.is_automatic {
      result is :unusable(:automatic_reply(_))
    } else if sent is none {
      result is :unusable(:no_date(_))
    } else {
      result is :request(request) and identical(request, written)
    }
  } else {
    result is :unusable(_)
  }

  // Whether it's a reply or not, a message only passes for empty if no line looks like a change.
  claim if result is :no_changes | :skipped_changes {
    body_text(message) returns text
      and (result is :skipped_changes)
        == (any_line_looks_like_change(text) or kind_attached(message) is not none)
  }

  claim if result is :skipped_changes { role.is_reply }

  if problems.first() is some(problem) {
    // With no blank line above them, the first changes may have been taken for part of the header.
    strays = wording.unquoted(message.headers.raw.utf8_lossy()).join(" ")
    return :unusable(:damaged("{problem}", digest_of(concat([strays, " ", message.body]))))
  }

  text = body_text(message) catch flaw { return :unusable(flaw) }
  request = notice_text.parse(text, role) catch mistake {
    wording = if mistake is :quoted(_, _) {
      whole_wording(text, message)
    } else {
      wording.unquoted(text)
    }

    return :unusable(:mistake(mistake, wording))
  }

  if not role.is_reply and kind_attached(message) is some(kind) {
    return :unusable(:attached(kind, whole_wording(text, message)))
  }

  if request.is_empty() {
    has_skipped =
      role.is_reply and (any_line_looks_like_change(text) or kind_attached(message) is not none)
    return if has_skipped { :skipped_changes } else { :no_changes }
  }

  if role is :forward { return :unusable(:forward(sorted(request))) }
  if role.is_automatic { return :unusable(:automatic_reply(sorted(request))) }
  if sent is none { :unusable(:no_date(sorted(request))) } else { :request(request) }
}

// A message that can't be used is still a Notice, since it has to be listed and may have replies.
pub fn Notice.parse(number: Int, email: [u8]) -> Notice {
  claim result.number == number
  claim if result.content is :request(_) { may_change_board(result) }
  claim if mime.parse(email, mime.Limits {}) returns (message, problems) {
    result.id == own_id(message.headers)
      and result.parent_ids == parent_ids(message.headers)
      and result.role == role_of(message.headers, result.parent_ids)
      and result.sent == sent_at(message.headers)
      and identical(
        result.content,
        content_of(
          message,
          own_problems(email, message, problems, result.role),
          result.sent,
          result.role,
        ),
      )
  }

  (message, problems) = mime.parse(email, mime.Limits {})
  headers = message.headers
  sent = sent_at(headers)
  parents = parent_ids(headers)
  role = role_of(headers, parents)
  Notice {
    number,
    id: own_id(headers),
    parent_ids: parents,
    role,
    sent,
    sender: headers.get_text("from") else "",
    subject: headers.get_text("subject") else "",
    content: content_of(message, own_problems(email, message, problems, role), sent, role),
  }
}
