// Reads the notices in an mbox file. It leaves out hidden mail, such as drafts and deleted
// messages, drops each copy of a notice, and marks a different notice that reuses an id for
// rejection.
import system
import extra/mbox
import extra/mime
import ./copies { Gist, describes, gist_of, has_same_id, is_same_notice }
import ./notice { Flaw, Notice, may_change_board }

// Some servers write a $ for each flag that isn't set.
const flag_letters = ascii_set("ADFT$ ")

// A label that has a comma is in quotes. A quote that's never closed counts for nothing.
fn has_hiding_label(labels: Str) -> Bool {
  var is_in_quotes = false, is_found_in_quotes = false
  for untrimmed in labels.split(',') {
    piece = untrimmed.trim()
    if piece is "Drafts" | "Trash" {
      if not is_in_quotes { return true }
      is_found_in_quotes = true
    } else if (is_in_quotes or piece.starts_with("\"")) and piece.count("\"") % 2 == 1 {
      is_in_quotes = not is_in_quotes
      is_found_in_quotes = false
    }
  }

  is_found_in_quotes
}

fn marks_deleted_or_draft(field: mime.Field) -> Bool {
  name = field.name.lower_ascii()
  if not name.starts_with("x-") { return false }
  if name == "x-gmail-labels" {
    return has_hiding_label(mime.decode_header_text(field.unfolded_value()))
  }

  // A sender may put a word here, and the D of APPROVED isn't a flag.
  value = field.unfolded_value().utf8_lossy()
  if name == "x-status" and not value.bytes.all(byte => flag_letters.has(byte)) {
    return value.lower_ascii() is "deleted" | "draft"
  }

  var alone = mbox.Message { bytes: copy field.raw }
  alone.take_flags().standard.any(flag => flag is :deleted | :draft)
}

// A mail program leaves these in its file without showing them as mail that was sent.
fn is_hidden(message: mbox.Message) -> Bool {
  message.is_folder_data()
    or mime.Headers.parse(message.bytes).fields().any(field => marks_deleted_or_draft(field))
}

// The notices so far. `reusers` has the gists of those that were rejected for taking an earlier
// one's id. That one's gist is then kept in `first_gists`, by its index, since making it again for
// each of many reusers would be slow if it's long.
type Archive {
  notices: List<Notice> = [],
  index_by_id: Map<Text, Size> = Map(),
  first_gists: Map<Size, Gist> = Map(),
  reusers: Set<Gist> = Set(),
}
  claim every id, index in @index_by_id { @notices.get(index)?.id == id }
  claim every index, notice in @notices {
    if notice.id is some(id) { @index_by_id.get(id) == index }
  }
  claim every index, gist in @first_gists {
    @notices.get(index) is some(first) and describes(gist, first)
  }

fn Archive.add(edit self, take notice: Notice) {
  claim if (old @notices).first_where(first => has_same_id(first, old notice)) is some(first) {
    if is_same_notice(first, old notice) and (old notice).content is :skipped_changes {
      identical(@reusers, old @reusers)
        and @notices.size == (old @notices).size
        and every at, kept in old @notices {
          identical(@notices[at], if kept.id == first.id { as_skipping(kept) } else { kept })
        }
    } else if is_same_notice(first, old notice) or (old @reusers).has(gist_of(old notice)) {
      identical(@notices, old @notices) and identical(@reusers, old @reusers)
    } else {
      identical(@notices, old @notices + [as_reuser(old notice, first)])
    }
  } else {
    identical(@notices, old @notices + [old notice])
  }

  claim every gist in @reusers {
    (old @reusers).has(gist)
      or (describes(gist, old notice) and any first in old @notices {
        has_same_id(first, old notice)
          and not is_same_notice(first, old notice)
          and identical(@notices, old @notices + [as_reuser(old notice, first)])
      })
  }

  claim every message: Notice {
    if is_listed(message, old @notices) { is_listed(message, @notices) }
  }

  if notice.id is some(id) {
    if @index_by_id.get(id) is some(index) {
      gist = gist_of(notice)
      first_gist = @first_gists.swap_remove(index) else gist_of(@notices[index])
      proof copies.copies_have_one_gist(first_gist, @notices[index], gist, notice)
      if gist == first_gist {
        // The copy may hold the only sign that a notice is missing.
        if notice.content is :skipped_changes { @notices[index].content = :skipped_changes }
        return
      }

      @first_gists[index] = first_gist
      if @reusers.add(gist) {
        flaw = Flaw.reused_id(@notices[index].number)
        @notices.push(Notice { ..notice, id: none, content: :unusable(flaw) })
      }

      return
    }

    @index_by_id[id] = @notices.size
  }

  @notices.push(notice)
}

// Returns the notices in the file's order. No two have the same id, so a reply's parent is never in
// doubt, and a second copy of a notice can't undo a reply to the first.
pub fn read_notices<E>(
  next_chunk: fn() -> List<u8>? fails E | mbox.FormatError | mbox.TooLargeError,
) -> List<Notice> {
  claim if succeeds {
    every at, notice in result {
      every earlier in result[..at] {
        earlier.number < notice.number and not has_same_id(earlier, notice)
      }
    }
  }

  // Each is a message as it was parsed, but for a copy's mark, or is rejected for reusing an id.
  claim if succeeds {
    every notice in result {
      any Notice.parse(_, _) returned message { stands_for(notice, message, result) }
    }
  }

  // No message goes missing, unless it's a copy of an earlier one that's listed.
  claim if succeeds {
    every Notice.parse(_, _) returned message {
      is_listed(message, result)
        or any Notice.parse(_, _) returned original {
          original.number < message.number
            and is_same_notice(original, message)
            and is_listed(original, result)
        }
    }
  }

  // A notice with no changes is marked as skipping some exactly if it or one of its copies does.
  claim if succeeds {
    every notice in result {
      if notice.content is :no_changes | :skipped_changes {
        (notice.content is :skipped_changes)
          == any Notice.parse(_, _) returned message { skips_for(notice, message) }
      }
    }
  }

  // No forward or automatic reply comes out with changes that could be applied.
  claim if succeeds {
    every notice in result {
      if notice.content is :request(_) { may_change_board(notice) }
    }
  }

  // The file is read to its end, and every message in it is parsed, unless it's hidden.
  claim if succeeds { last mbox.Reader.next returned none }
  claim after mbox.Reader.next returned some(message) {
    is_hidden(message) or Notice.parse(email: message.bytes) called
  }

  var reader = mbox.Reader.new()
  reader.max_message_bytes = system.no_limit

  var archive = Archive {}, number = 0
  while reader.next(next_chunk) is some(message) {
    invariant every at, notice in archive.notices {
      notice.number <= number
        and every earlier in archive.notices[..at] { earlier.number < notice.number }
    }

    invariant every notice in archive.notices {
      any Notice.parse(_, _) returned parsed { stands_for(notice, parsed, archive.notices) }
    }

    invariant every Notice.parse(_, _) returned parsed {
      is_listed(parsed, archive.notices)
        or any Notice.parse(_, _) returned original {
          original.number < parsed.number
            and is_same_notice(original, parsed)
            and is_listed(original, archive.notices)
        }
    }

    invariant every notice in archive.notices {
      if notice.content is :no_changes | :skipped_changes {
        (notice.content is :skipped_changes)
          == any Notice.parse(_, _) returned parsed { skips_for(notice, parsed) }
      }
    }

    invariant every Notice.parse(_, _) returned parsed {
      parsed.number <= number
        and if parsed.id is some(id) { archive.index_by_id.has(id) } else { true }
    }

    invariant every gist in archive.reusers {
      any Notice.parse(_, _) returned original {
        original.number <= number
          and describes(gist, original)
          and is_listed(original, archive.notices)
      }
    }

    if is_hidden(message) { continue }
    number += 1
    notice = Notice.parse(number, message.bytes)
    spec before = archive
    spec added = notice
    archive.add(notice)
    prove every gist in archive.reusers {
      before.reusers.has(gist) or (describes(gist, added) and is_listed(added, archive.notices))
    }
  }

  archive.notices
}

// The rest of this file defines the terms that the claims use.

spec fn as_skipping(message: Notice) -> Notice { Notice { ..message, content: :skipped_changes } }

spec fn as_reuser(message: Notice, first: Notice) -> Notice {
  Notice { ..message, id: none, content: :unusable(:reused_id(first.number)) }
}

// Whether a notice is this message, which may have been marked for what a copy skips, or is its
// rejection for having the id of a different notice.
spec fn stands_for(notice: Notice, message: Notice, notices: [Notice]) -> Bool {
  identical(notice, message)
    or (message.content is :no_changes and identical(notice, as_skipping(message)))
    or any first in notices {
      first.number < message.number
        and has_same_id(first, message)
        and not is_same_notice(first, message)
        and identical(notice, as_reuser(message, first))
    }
}

spec fn skips_for(notice: Notice, message: Notice) -> Bool {
  message.content is :skipped_changes
    and (message.number == notice.number or is_same_notice(notice, message))
}

spec fn is_listed(message: Notice, notices: [Notice]) -> Bool {
  any notice in notices { stands_for(notice, message, notices) }
}
