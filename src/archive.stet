// Reads the notices in an mbox file.
import system
import extra/mbox
import ./notice { Flaw, Notice, Paths, sorted_paths }

// A mail program leaves these in its file without showing them as mail that was sent.
fn is_hidden(take message: mbox.Message) -> Bool {
  message.is_folder_data() or message.take_flags().standard.any(flag => flag is :deleted | :draft)
}

fn is_copy(first: Notice, second: Notice) -> Bool {
  first.sent == second.sent
    and first.parent_ids == second.parent_ids
    and first.content == second.content
}

// What a notice has in common with its copies, in a form that can be looked up.
data Gist { id: Text?, sent: Moment?, parent_ids: List<Text>, paths: Paths, flaw: Flaw? }

fn gist_of(notice: Notice) -> Gist {
  Gist {
    id: notice.id,
    sent: notice.sent,
    parent_ids: notice.parent_ids,
    paths: if notice.content is :reroutes(reroutes) { sorted_paths(reroutes) } else { [] },
    flaw: if notice.content is :unusable(flaw) { flaw } else { none },
  }
}

// The notices so far. `reusers` has those that were rejected for taking an earlier one's id.
type Archive {
  notices: List<Notice> = [],
  index_by_id: Map<Text, Size> = Map(),
  reusers: Set<Gist> = Set(),
}

fn Archive.add(edit self, take notice: Notice) {
  if notice.id is some(id) {
    if @index_by_id.get(id) is some(index) {
      if not is_copy(@notices[index], notice) and @reusers.add(gist_of(notice)) {
        flaw = Flaw.reused_id(@notices[index].number)
        @notices.push(Notice { ..notice, id: none, content: :unusable(flaw) })
      }

      return
    }

    @index_by_id[id] = @notices.size
  }

  @notices.push(notice)
}

// Returns the notices in the file's order. No two have the same id, so a reply's parent is never in
// doubt, and a second copy of a notice can't undo a reply to the first.
pub fn read_notices<E>(
  next_chunk: fn() -> List<u8>? fails E | mbox.FormatError | mbox.TooLargeError,
) -> List<Notice> {
  var reader = mbox.Reader.new()
  reader.max_message_bytes = system.no_limit

  var archive = Archive {}, number = 0
  while reader.next(next_chunk) is some(message) {
    if is_hidden(copy message) { continue }
    number += 1
    archive.add(Notice.parse(number, message.bytes))
  }

  archive.notices
}
