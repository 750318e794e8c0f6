// How the manager tells that another node has gone silent.

// A node's timeout starts when the node can first be expected, and again each time that it's heard.
pub data Contact { timed_from: Duration, timeout: Duration }

pub fn Contact.is_silent(self, now: Duration) -> Bool { now - @timed_from > @timeout }

// A lossy network can make healthy nodes look silent so often that no group stays anywhere for long
// enough, or the instrument never runs. So one that speaks again gets twice as long the next time.
pub fn Contact.hear(edit self, now: Duration) {
  if @is_silent(now) { @timeout = @timeout * 2 }
  @timed_from = now
}
