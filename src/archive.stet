// Reads the notices in an mbox file.
import system
import extra/mbox
import ./notice { Flaw, Notice }

// A mail program leaves these in its file without showing them as mail that was sent.
fn is_hidden(take message: mbox.Message) -> Bool {
  message.is_folder_data() or message.take_flags().standard.any(flag => flag is :deleted | :draft)
}

fn is_copy(first: Notice, second: Notice) -> Bool {
  first.sent == second.sent
    and first.parent_ids == second.parent_ids
    and first.content == second.content
}

// Returns the notices in the file's order. No two have the same id, so a reply's parent is never in
// doubt, and a second copy of a notice can't undo a reply to the first.
pub fn read_notices<E>(
  next_chunk: fn() -> List<u8>? fails E | mbox.FormatError | mbox.TooLargeError,
) -> List<Notice> {
  var reader = mbox.Reader.new()
  reader.max_message_bytes = system.no_limit

  var notices = List<Notice>(), index_by_id = Map<Text, Size>(), number = 0
  while reader.next(next_chunk) is some(message) {
    if is_hidden(copy message) { continue }
    number += 1
    notice = Notice.parse(number, message.bytes)
    if notice.id is some(id) {
      if index_by_id.get(id) is some(index) {
        if not is_copy(notices[index], notice) {
          flaw = Flaw.reused_id(notices[index].number)
          notices.push(Notice { ..notice, id: none, content: :unusable(flaw) })
        }

        continue
      }

      index_by_id[id] = notices.size
    }

    notices.push(notice)
  }

  notices
}
