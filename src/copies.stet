// Tells a copy of a notice from a different notice that has the same Message-ID.
import sha256
import extra/mime
import ./board { Change }
import ./message_parts { attached_texts }
import ./notice { Reading }
import ./notice_text { Request }
import ./wording

// What a message that can't be used was meant to ask for, as nearly as that can be told.
pub type Fingerprint = request(SortedRequest) | wording(List<Text>) | digest([u8; 32])

// A request with its changes in the order of their wires' names.
pub data SortedRequest { changes: List<(Text, Change)>, resubmits: Bool = false }

pub fn sorted(request: Request) -> SortedRequest {
  claim every wire, change in request.changes { result.changes.has((wire, change)) }
  claim every (wire, change) in result.changes { request.changes.get(wire) == change }
  claim result.resubmits == request.resubmits

  changes = request.changes.map((wire, change) => (copy wire, copy change))
  SortedRequest {
    changes: changes.sorted_by(((wire, _)) => wire[..]),
    resubmits: request.resubmits,
  }
}

// There's no telling where the changes are in a body that can't be read, so all of its words
// count. They aren't kept, since it may hold large attachments.
fn digest_of(body: [u8]) -> [u8; 32] {
  var hash = sha256.Sha256.new()
  for word in body.words() {
    hash.add(word)
    hash.add(" ")
  }

  hash.digest()
}

// The words of all that's meant as a change, even in a quote or an attachment.
fn whole_wording(text: Text, message: mime.Part) -> List<Text> {
  ([text] + attached_texts(message)).flat_map(each_text => wording.with_quotes(each_text))
}

// Returns none for a message that has no flaw.
pub fn fingerprint_of(reading: Reading, message: mime.Part) -> Fingerprint? {
  match try reading.flaw {
    :broken_structure(_) => {
      // With no blank line above them, the first changes may have been taken for part of the
      // header.
      strays = wording.unquoted(message.headers.raw.utf8_lossy()).join(" ")
      :digest(digest_of(concat([strays, " ", message.body])))
    }
    :damaged(_) | :not_plain_text => :digest(digest_of(message.body))
    :mistake(:quoted(_, _)) | :attached(_) => :wording(whole_wording(reading.text, message))
    :mistake(_) => :wording(wording.unquoted(reading.text))
    :forward | :automatic_reply | :no_date | :reused_id(_) => :request(sorted(reading.request))
  }
}
