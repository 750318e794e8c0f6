// The rules of a detector panel. It buffers its piece of each exposure, sends it where the manager
// has routed its group, and keeps it until storage confirms the frame.
import ./frame_set { Frame, FrameSet }
import ./picture { PanelId, Piece }
import ./protocol {
  AssemblerId, Envelope, Layout, Loss, Message, Node, Outbox, Routes, Stamp, Status,
}

pub type Panel {
  id: PanelId,
  layout: Layout,
  capacity: Size,
  stamp: Stamp,
  exposed: Size,
  routes: Frozen<Routes> = Frozen.of(Routes {}),
  stored: Frozen<FrameSet> = Frozen.of(FrameSet()),
  pub readonly buffer: Map<Frame, Piece> = Map(),
}
  claim @buffer.size <= @capacity
  claim every frame, piece in @buffer {
    frame < @exposed and piece.frame == frame and piece.panel == @id
  }

// It answers for a frame only along that group's route, and never calls a piece lost while it has
// it or may yet read it out. Its status is true.
spec fn Panel.may_send(self, sent: Envelope) -> Bool {
  match sent.message {
    :piece(piece) => @buffer.get(piece.frame) == piece and @is_routed(piece.frame, sent.to)
    :no_piece(id, frame) =>
      id == @id and frame < @exposed and not @buffer.has(frame) and @is_routed(frame, sent.to)
    :status(id, status) => id == @id and status.exposed == @exposed and status.held == @buffer.size
    else => false
  }
}

spec fn Panel.is_routed(self, frame: Frame, to: Node) -> Bool {
  frame < @routes.end
    and @routes.groups.get(@layout.group_of(frame)) is some(placement)
    and to == :assembler(placement.assembler)
}

// `exposed` is the instrument's frame counter. A panel that restarts needs it, to tell the pieces
// that it has lost from those that are yet to come.
pub fn Panel.new(
  id: PanelId,
  layout: Layout,
  capacity: Size,
  exposed: Size,
  now: Duration,
) -> Panel {
  claim result.routes.groups.is_empty()

  Panel { id, layout, capacity, exposed, stamp: Stamp { started: now } }
}

// Reads out an exposure. `pixels` is none if that failed. The frame's number comes from the
// instrument, so a panel that skips an exposure can't fall out of step with the others.
pub fn Panel.expose(edit self, frame: Frame, pixels: u64?, edit out: Outbox) {
  require frame >= @exposed

  // A new piece never pushes out an old one.
  claim every held, piece in old @buffer { @buffer.get(held) == piece }

  // It gains no piece but the one that it has just read out, and skips no later one.
  claim @exposed == frame + 1
  claim every held, piece in @buffer {
    (old @buffer).get(held) == piece or (held == frame and pixels == piece.pixels)
  }

  // It's kept if there's room, and otherwise it's logged as an overflow.
  claim if pixels is some(value) {
    if old @buffer.size < @capacity {
      @buffer.get(frame) == Piece { frame, panel: @id, pixels: value }
        and out.events == old out.events
    } else {
      out.events == old out.events + [:lost(@id, frame, :overflow)]
    }
  }

  claim if pixels is none { out.events == old out.events + [:lost(@id, frame, :readout)] }
  claim identical(@routes, old @routes)
  claim every sent in out.sent_since(old out) { @may_send(sent) }

  @exposed = frame + 1
  match pixels {
    none => out.log(:lost(@id, frame, :readout))
    some(_) if @buffer.size == @capacity => out.log(:lost(@id, frame, :overflow))
    some(value) => @buffer[frame] = Piece { frame, panel: @id, pixels: value }
  }

  @answer(frame, edit out)
  @send_status(edit out)  // At a high frame rate, the buffer could fill before the next heartbeat.
}

pub fn Panel.receive(edit self, message: Message, edit out: Outbox) {
  // Only storage's confirmation of a frame makes the panel drop its piece.
  claim every frame, piece in old @buffer {
    @buffer.get(frame) == piece or (message is :stored(stored, _) and stored.includes(frame))
  }

  // No message makes up a piece or an exposure.
  claim @exposed == old @exposed
  claim every frame, piece in @buffer { (old @buffer).get(frame) == piece }

  // Its routes are the newest that it has been sent.
  claim if message is :routes(routes) and routes.stamp > old @routes.stamp {
    identical(@routes, routes)
  } else {
    identical(@routes, old @routes)
  }

  claim every sent in out.sent_since(old out) { @may_send(sent) }

  match message {
    :routes(routes) => @follow(routes, edit out)
    :resend(asker, frames) => for frame in frames {
      if @destination(frame) == asker { @answer(frame, edit out) }
    }
    :stored(stored, _) => @release(stored)
    else => panic("a panel was sent another node's message")
  }
}

pub fn Panel.heartbeat(edit self, edit out: Outbox) {
  claim identical(self, Panel { ..old self, stamp: @stamp })
  claim every sent in out.sent_since(old out) { @may_send(sent) }

  @send_status(edit out)
}

fn Panel.send_status(edit self, edit out: Outbox) {
  status = Status { stamp: @stamp.next(), exposed: @exposed, held: @buffer.size }
  out.send(:manager, :status(@id, status))
}

// Takes new routes, and sends the unfinished frames of each group that has a new place.
fn Panel.follow(edit self, routes: Frozen<Routes>, edit out: Outbox) {
  if routes.stamp <= @routes.stamp { return }
  previous = replace(edit @routes, routes)
  for group, placement in routes.groups {
    if previous.groups.get(group) == placement and previous.end == routes.end { continue }
    for frame in @layout.start_of(group)..@layout.end_of(group, @exposed) {
      @answer(frame, edit out)
    }
  }
}

fn Panel.release(edit self, stored: Frozen<FrameSet>) {
  confirmed = stored.without(@stored)
  if confirmed.is_empty() { return }
  @stored = stored
  for frame in confirmed { @buffer.swap_remove(frame) }
}

fn Panel.destination(self, frame: Frame) -> AssemblerId? {
  if frame >= @routes.end { return none }
  @routes.groups.get(@layout.group_of(frame))?.assembler
}

// Sends an unfinished frame's piece to its group's assembler, or tells it that the piece is lost.
fn Panel.answer(self, frame: Frame, edit out: Outbox) {
  if frame >= @exposed or @stored.has(frame) { return }
  assembler = @destination(frame) else return
  message: Message = if @buffer.get(frame) is some(piece) {
    :piece(piece)
  } else {
    :no_piece(@id, frame)
  }

  out.send(:assembler(assembler), message)
}
