// The rules of the storage node. Its word is the only thing that finishes a frame, so the other
// nodes never have to agree among themselves on what a failed assembler got done. It alone
// sees every picture and forgets nothing, so it also says which round of retakes is due.
import ./frame_set { FrameSet }
import ./picture { Picture }
import ./protocol { AssemblerId, Layout, Message, Outbox }
import ./round { Round }

pub type Storage {
  layout: Layout,
  pub readonly stored: FrameSet = FrameSet(),
  complete: FrameSet = FrameSet(),
  pub readonly round: Frozen<Round>,  // the latest that has fallen due
}

pub fn Storage.new(layout: Layout) -> Storage {
  claim every frame: Int {
    not result.stored.includes(frame) and not result.complete.includes(frame)
  }

  claim result.round.number == 0 and result.round.first == 0 and result.round.end == layout.frames

  Storage { layout, round: Frozen.of(Round.planned(layout.frames)) }
}

// Panels drop their pieces on its word, so it confirms exactly the frames that it has.
spec fn Storage.is_true_confirmation(self, message: Message) -> Bool {
  message is :stored(confirmed, round)
    and identical(round, @round)
    and every frame: Int { confirmed.includes(frame) == @stored.includes(frame) }
}

pub fn Storage.receive(edit self, message: Message, edit out: Outbox) {
  // It gains just the frame that's written, and logs that picture only if it's the first.
  claim message is :write(_, written) and every frame: Int {
    @stored.includes(frame) == (frame == written.frame or (old @stored).includes(frame))
  }

  claim message is :write(sender, written)
    and if (old @stored).includes(written.frame) {
      out.events == old out.events
    } else {
      out.events == old out.events + [:picture_stored(sender, written)]
    }

  // Only a frame's first picture decides whether it counts as complete.
  claim message is :write(_, written) and every frame: Int {
    @complete.includes(frame)
      == ((old @complete).includes(frame)
        or (frame == written.frame and written.is_complete() and not (old @stored).includes(frame)))
  }

  // A round falls due only once all that came before it is stored, and if another is allowed.
  claim @layout == old @layout
  claim identical(@round, old @round)
    or (@round.follows(old @round, @complete)
      and @round.number <= @layout.retakes
      and every frame in 0..@round.first { @stored.includes(frame) })

  // A round's last picture makes another due, unless all are complete or no more are allowed.
  claim if (old @stored).first_absent(0) < old @round.end <= @stored.first_absent(0) {
    @round.number >= @layout.retakes
      or every frame in @round.first..@round.end { @complete.includes(frame) }
      or @round.number > old @round.number
  }

  claim every sent in out.sent_since(old out) { @is_true_confirmation(sent.message) }

  :write(writer, picture) = message else panic("storage is only sent pictures")
  @write(writer, picture, edit out)
  @confirm(edit out)
}

// A redirected frame can arrive from two assemblers. The first picture stands.
fn Storage.write(edit self, writer: AssemblerId, picture: Picture, edit out: Outbox) {
  if @stored.has(picture.frame) { return }
  @stored.add(picture.frame)
  if picture.is_complete() { @complete.add(picture.frame) }
  out.log(:picture_stored(writer, picture))

  if @round.number < @layout.retakes and @has_whole_round() {
    if @round.next(@complete) is some(next) { @round = Frozen.of(next) }
  }
}

pub fn Storage.has_whole_round(self) -> Bool { @stored.first_absent(0) >= @round.end }

pub fn Storage.heartbeat(self, edit out: Outbox) {
  claim every sent in out.sent_since(old out) { @is_true_confirmation(sent.message) }
  claim out.events == old out.events

  @confirm(edit out)
}

fn Storage.confirm(self, edit out: Outbox) {
  message = Message.stored(Frozen.of(@stored), @round)
  out.send(:manager, message)
  out.send_to_panels(@layout, message)
  for id in 0..@layout.assemblers { out.send(:assembler(id), message) }
}
