// Tells a copy of a notice from a different notice that has the same Message-ID.
import sha256
import extra/mime
import ./board { Change }
import ./message_parts { attached_texts }
import ./notice { Flaw, Notice, Reading }
import ./notice_text { Request }
import ./wording

// What a message asks for, or was meant to, as nearly as that can be told.
pub type Fingerprint = request(SortedRequest) | wording(List<Text>) | digest([u8; 32])

// A request with its changes in the order of their wires' names. Unlike a Map, it can be in a key.
pub data SortedRequest { changes: List<(Text, Change)>, resubmits: Bool = false }

// Two notices that have an id are copies exactly if their gists are equal. What a reply quotes or
// attaches isn't in it, since a mailing list may have removed that.
pub data Gist {
  id: Text?,
  sent: Moment?,
  parent_ids: List<Text>,
  flaw: Flaw?,
  fingerprint: Fingerprint?,
}

pub fn gist_of(notice: Notice) -> Gist {
  claim describes(result, notice)

  (flaw, fingerprint): (Flaw?, Fingerprint?) = match notice.content {
    :request(request) => (none, :request(sorted(request)))
    :unusable(flaw) => (flaw, notice.fingerprint)
    :no_changes | :skipped_changes => (none, none)
  }

  Gist { id: notice.id, sent: notice.sent, parent_ids: notice.parent_ids, flaw, fingerprint }
}

fn sorted(request: Request) -> SortedRequest {
  claim is_sorted_form(result, request)

  var changes = request.changes.map((wire, change) => (copy wire, copy change))
  changes.sort_with((a, b) => a.0 < b.0)
  SortedRequest { changes, resubmits: request.resubmits }
}

// There's no telling where the changes are in a body that can't be read, so all of its words
// count. They aren't kept, since it may hold large attachments.
fn digest_of(body: [u8]) -> [u8; 32] {
  var hash = sha256.Sha256.new()
  for word in body.words() {
    hash.add(word)
    hash.add(" ")
  }

  hash.digest()
}

// The words of all that's meant as a change, even in a quote or an attachment.
fn whole_wording(text: Text, message: mime.Part) -> List<Text> {
  ([text] + attached_texts(message)).flat_map(each_text => wording.with_quotes(each_text))
}

// Returns none for a message that has no flaw.
pub fn fingerprint_of(reading: Reading, message: mime.Part) -> Fingerprint? {
  match try reading.flaw {
    :broken_structure(_) => {
      // With no blank line above them, the first changes may have been taken for part of the
      // header.
      strays = wording.unquoted(message.headers.raw.utf8_lossy()).join(" ")
      :digest(digest_of(concat([strays, " ", message.body])))
    }
    :damaged(_) | :not_plain_text => :digest(digest_of(message.body))
    :mistake(:quoted(_, _)) | :attached(_) => :wording(whole_wording(reading.text, message))
    :mistake(_) => :wording(wording.unquoted(reading.text))
    :forward | :automatic_reply | :no_date | :reused_id(_) => :request(sorted(reading.request))
  }
}

// The rest of this file defines the terms that the claims use.

pub spec fn has_same_id(a: Notice, b: Notice) -> Bool { a.id is not none and a.id == b.id }

pub spec fn is_same_notice(a: Notice, b: Notice) -> Bool {
  has_same_id(a, b) and a.sent == b.sent and a.parent_ids == b.parent_ids and match a.content {
    :no_changes | :skipped_changes => b.content is :no_changes | :skipped_changes
    :request(_) => a.content == b.content
    :unusable(_) => a.content == b.content and a.fingerprint == b.fingerprint
  }
}

spec fn is_sorted_form(kept: SortedRequest, request: Request) -> Bool {
  kept.resubmits == request.resubmits
    and kept.changes.strictly_sorted((a, b) => a.0 < b.0)
    and (every wire, change in request.changes { kept.changes.has((wire, change)) })
    and every (wire, change) in kept.changes { request.changes.get(wire) == change }
}

pub spec fn describes(gist: Gist, notice: Notice) -> Bool {
  gist.id == notice.id
    and gist.sent == notice.sent
    and gist.parent_ids == notice.parent_ids
    and match notice.content {
      :no_changes | :skipped_changes => gist.flaw is none and gist.fingerprint is none
      :unusable(flaw) => gist.flaw == flaw and gist.fingerprint == notice.fingerprint
      :request(request) => gist.flaw is none
        and gist.fingerprint is some(:request(kept))
        and is_sorted_form(kept, request)
    }
}

proof fn one_gist_is_one_notice(gist: Gist, a: Notice, b: Notice) {
  require gist.id is not none, describes(gist, a), describes(gist, b)

  about describes(gist, a), describes(gist, b)
  claim is_same_notice(a, b)
}

pub proof fn copies_have_one_gist(a_gist: Gist, a: Notice, b_gist: Gist, b: Notice) {
  require describes(a_gist, a), describes(b_gist, b)
  claim if is_same_notice(a, b) { a_gist == b_gist }

  if is_same_notice(a, b)
      and a.content is :request(_)
      and a_gist.fingerprint is some(:request(first))
      and b_gist.fingerprint is some(:request(second)) {
    same_members_sorted(first.changes, second.changes, (x, y) => x.0 < y.0)
  }
}
