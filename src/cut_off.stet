// Decides which messages --until holds back.
import ./notice { Notice }

// Whether a message is dated after the cut-off, if there is one.
pub fn is_late(notice: Notice, until: Moment?) -> Bool {
  notice.sent is some(sent) and until is some(cut_off) and sent > cut_off
}

// It's passed once a late message has had its turn.
pub type CutOff { pub readonly until: Moment?, pub readonly is_passed: Bool }

pub fn CutOff.new(until: Moment?) -> CutOff { CutOff { until, is_passed: false } }

// Whether the message that has the next turn is held. It has to be asked of each in turn.
//
// Turns go by date, so a message that's on time only follows a late one if it's below a late one in
// its thread. Its changes can't be made before that one's, so they're held too.
pub fn CutOff.holds_next(edit self, notice: Notice) -> Bool {
  if is_late(notice, @until) {
    @is_passed = true
    return true
  }

  @is_passed and notice.content is :request(_)
}
