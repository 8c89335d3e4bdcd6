// Reads one email as a change notice.
import unicode
import zone
import extra/mime
import ./change_lines { ChangeKind, any_line_looks_like, any_line_looks_like_change }
import ./copies { Fingerprint, fingerprint_of }
import ./message_parts {
  as_typed, attached_texts, is_whole_but_for_emails, other_versions, own_parts,
}
import ./notice_text { Request }
import ./text_parts { is_plain_text }
import ./thread { Role, own_id, parent_ids, role_of }
import ./wording

pub data Notice {
  number: Int,  // its place in the archive, from 1
  id: Text?,
  parent_ids: List<Text>,
  role: Role,
  sent: Moment?,
  sender: Text,
  subject: Text,
  content: Content,
  fingerprint: Fingerprint? = none,  // It has one if it was read as unusable.
}

// A forward or an automatic reply may repeat an old notice, with nothing to say whose words those
// are.
pub spec fn may_change_board(notice: Notice) -> Bool { notice.role is :fresh | :reply }

pub type Content =
  | request(Request)
  | no_changes
  | skipped_changes  // It's a reply with none of its own, but it quotes or attaches some.
  | unusable(Flaw)

// Why a message can't be used.
pub type Flaw =
  | broken_structure(Text)  // Its header or its parts are malformed.
  | damaged(Text)
  | not_plain_text
  | mistake(notice_text.Mistake)
  | attached(ChangeKind)
  | forward
  | automatic_reply
  | no_date
  | reused_id(first_number: Int)

// What was read of a message, and the first reason why it can't be used. The text and the request
// are empty if that reason kept them from being read.
pub data Reading {
  text: Text = "",
  request: Request = Request { changes: Map() },
  flaw: Flaw? = none,
}

// A time with no known zone could be hours out, which is enough to swap two notices.
fn sent_at(headers: mime.Headers) -> Moment? {
  zone.parse_email_date(try headers.get_text("date"))?.moment()
}

fn is_blank(text: Str) -> Bool { unicode.trim(text).is_empty() }

fn holds_anything(part: mime.Part) -> Bool {
  if part.is_multipart { return part.parts.any(inner => holds_anything(inner)) }
  not is_blank(part.text_lossy())
}

// The words of a text's changes, with those in quotes and without.
fn wordings(text: Str) -> (List<Text>, List<Text>) {
  (wording.with_quotes(text), wording.unquoted(text))
}

// Whether another version of a message's text has changes, and they aren't those that are read.
fn has_other_changes(message: mime.Part, text: Str) -> Bool {
  others = other_versions(message).map(version => wordings(version))
  if others.is_empty() { return false }
  own = wordings(text)
  others.any(other => not other.0.is_empty() and other != own)
}

fn body_text(message: mime.Part) -> Text {
  text = own_parts(message)
    .map(part => {
      if not is_plain_text(part) { fail Flaw.not_plain_text }
      as_typed(part, part.text_strict()) catch e { fail Flaw.damaged("{e}") }
    })
    .join("\n\n")

  // All that it says is then in a form that isn't read, as when it's encrypted or in rich text.
  if is_blank(text) and holds_anything(message) { fail Flaw.not_plain_text }

  if has_other_changes(message, text) {
    fail Flaw.damaged("its plain-text versions have different changes")
  }

  text
}

// A reason only says "recut" if no reroute is at fault.
fn kind_attached(message: mime.Part) -> ChangeKind? {
  texts = attached_texts(message)
  if texts.any(text => any_line_looks_like(:reroute, text)) { return :reroute }
  if texts.any(text => any_line_looks_like(:recut, text)) { :recut } else { none }
}

// A malformed email that's attached is searched, and isn't held against a message that isn't a
// reply.
fn own_problems(
  email: [u8],
  message: mime.Part,
  problems: [mime.RecoverableError],
  role: Role,
) -> List<mime.RecoverableError> {
  is_excused = not problems.is_empty()
    and not role.is_reply
    and is_whole_but_for_emails(email, message, problems)
  if is_excused { [] } else { copy problems }
}

// Why a message can't be used, though its text is accepted and asks for this.
fn flaw_beyond_text(request: Request, message: mime.Part, sent: Moment?, role: Role) -> Flaw? {
  if not role.is_reply and kind_attached(message) is some(kind) { return :attached(kind) }
  if request.is_empty() { return none }
  if role is :forward { return :forward }
  if role.is_automatic { return :automatic_reply }
  if sent is none { :no_date } else { none }
}

fn reading_of(
  message: mime.Part,
  problems: [mime.RecoverableError],
  sent: Moment?,
  role: Role,
) -> Reading {
  // A message that's whole and dated has just the changes in its text, unless it has attached
  // others and isn't a reply, or is a forward or an automatic reply. No other can be used.
  claim if problems.is_empty()
      and body_text(message) returns text
      and notice_text.parse(text, role) returns written {
    result.text == text
      and identical(result.request, written)
      and if not role.is_reply and kind_attached(message) is some(kind) {
        result.flaw is some(:attached(given)) and given == kind
      } else if written.is_empty() {
        result.flaw is none
      } else if role is :forward {
        result.flaw is some(:forward)
      } else if role.is_automatic {
        result.flaw is some(:automatic_reply)
      } else if sent is none {
        result.flaw is some(:no_date)
      } else {
        result.flaw is none
      }
  } else {
    result.flaw is not none
  }

  // Unless it's a reply, a message only passes for empty if no line looks like a change.
  claim if result.flaw is none and result.request.is_empty() and not role.is_reply {
    not any_line_looks_like_change(result.text) and kind_attached(message) is none
  }

  if problems.first() is some(problem) { return Reading { flaw: :broken_structure("{problem}") } }
  text = body_text(message) catch flaw { return Reading { flaw } }
  request = notice_text.parse(text, role) catch mistake {
    return Reading { text, flaw: :mistake(mistake) }
  }

  flaw = flaw_beyond_text(request, message, sent, role)
  Reading { text, request, flaw }
}

fn content_of(take reading: Reading, message: mime.Part, role: Role) -> Content {
  claim match result {
    :unusable(flaw) => (old reading).flaw == flaw
    :request(request) => (old reading).flaw is none
      and not request.is_empty()
      and identical(request, (old reading).request)
    :no_changes | :skipped_changes =>
      (old reading).flaw is none and (old reading).request.is_empty()
  }

  // Only a reply skips changes, and an empty one does exactly if some line looks like one.
  claim if result is :no_changes | :skipped_changes {
    (result is :skipped_changes)
      == (role.is_reply
        and (any_line_looks_like_change((old reading).text) or kind_attached(message) is not none))
  }

  if reading.flaw is some(flaw) { return :unusable(flaw) }
  if not reading.request.is_empty() { return :request(reading.request) }
  has_skipped = role.is_reply
    and (any_line_looks_like_change(reading.text) or kind_attached(message) is not none)
  if has_skipped { :skipped_changes } else { :no_changes }
}

// A message that can't be used is still a Notice, since it has to be listed and may have replies.
pub fn Notice.parse(number: Int, email: [u8]) -> Notice {
  claim result.number == number
  claim if result.content is :request(_) { may_change_board(result) }
  claim if mime.parse(email, mime.Limits {}) returns (message, problems) {
    result.id == own_id(message.headers)
      and result.parent_ids == parent_ids(message.headers)
      and result.role == role_of(message.headers, result.parent_ids)
      and result.sent == sent_at(message.headers)
      and if reading_of(
        message,
        own_problems(email, message, problems, result.role),
        result.sent,
        result.role,
      ) returns reading {
        identical(result.content, content_of(reading, message, result.role))
          and result.fingerprint == fingerprint_of(reading, message)
      }
  }

  (message, problems) = mime.parse(email, mime.Limits {})
  headers = message.headers
  sent = sent_at(headers)
  parents = parent_ids(headers)
  role = role_of(headers, parents)
  reading = reading_of(message, own_problems(email, message, problems, role), sent, role)
  fingerprint = fingerprint_of(reading, message)
  Notice {
    number,
    id: own_id(headers),
    parent_ids: parents,
    role,
    sent,
    sender: headers.get_text("from") else "",
    subject: headers.get_text("subject") else "",
    content: content_of(reading, message, role),
    fingerprint,
  }
}
