// The rules of the storage node. Its word is the only thing that finishes a frame, so the other
// nodes never have to agree among themselves on what a failed assembler got done.
import ./frame_set { FrameSet }
import ./picture { Picture }
import ./protocol { AssemblerId, Layout, Message, Outbox }

pub type Storage { layout: Layout, pub readonly stored: FrameSet = FrameSet() }

pub fn Storage.new(layout: Layout) -> Storage { Storage { layout } }

pub fn Storage.receive(edit self, message: Message, edit out: Outbox) {
  :write(writer, picture) = message else panic("storage is only sent pictures")
  @write(writer, picture, edit out)
  @confirm(edit out)
}

// A redirected frame can arrive from two assemblers. The first picture stands.
fn Storage.write(edit self, writer: AssemblerId, picture: Picture, edit out: Outbox) {
  claim every frame: Int {
    @stored.includes(frame) == (frame == picture.frame or (old @stored).includes(frame))
  }

  claim if (old @stored).includes(picture.frame) {
    out.events == old out.events
  } else {
    out.events == old out.events + [:stored(writer, picture)]
  }

  if @stored.has(picture.frame) { return }
  @stored.add(picture.frame)
  out.log(:stored(writer, picture))
}

pub fn Storage.heartbeat(self, edit out: Outbox) { @confirm(edit out) }

fn Storage.confirm(self, edit out: Outbox) {
  message = Message.stored(Frozen.of(@stored))
  out.send(:manager, message)
  out.send_to_panels(@layout, message)
  for id in 0..@layout.assemblers { out.send(:assembler(id), message) }
}
