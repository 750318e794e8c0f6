// The rules of an assembler. It reserves space for groups, collects their pieces, assembles one
// picture at a time and writes it to storage. A crash loses all of this state.
import ./frame_set { Frame, FrameSet }
import ./picture { PanelId, Picture, Piece }
import ./protocol {
  Advert, AssemblerId, Group, Layout, LeftOut, Message, Outbox, Requests, Stamp, Ticket,
}

pub type Assembler {
  id: AssemblerId,
  layout: Layout,
  space: Size,
  stamp: Stamp,
  manager_stamp: Stamp = Stamp {},  // that of the newest request or roll call
  exposed: Size = 0,
  left_out: LeftOut = Frozen.of(Set()),
  stored: FrameSet = FrameSet(),
  pub readonly reserved: Map<Group, Ticket> = Map(),
  pub readonly pictures: Map<Frame, Picture> = Map(),
  ready: Heap<Frame> = Heap(),  // waiting to be assembled
  written: Set<Frame> = Set(),  // waiting for storage to confirm them
}
  // It never promises more space than it has, and holds pieces only in space that it has reserved.
  claim @reserved.size * @layout.group_size <= @space
  claim every frame, _ in @pictures { @reserved.has(@layout.group_of(frame)) }
  // Each picture is filed under its own frame, and has a place for every panel.
  claim every frame, held in @pictures { held.frame == frame and held.tiles.size == @layout.panels }
  // A queued picture awaits no panel that counts, and is gone only if it's been stored.
  claim every frame in @ready.items() {
    if @pictures.get(frame) is some(held) {
      held.awaits_only(@left_out)
    } else {
      @stored.includes(frame)
    }
  }
  claim every frame in @written { @pictures.get(frame) is some(held) and held.is_settled() }

// It advertises just what it has reserved, and writes only a picture of its own in which every
// panel's place is decided.
spec fn Assembler.may_send(self, message: Message) -> Bool {
  match message {
    :advert(id, advert) => id == @id
      and advert.space == @space
      and identical(advert.reserved, @reserved)
      and advert.manager_started == @manager_stamp.started
    :write(id, written) => id == @id
      and @pictures.get(written.frame) == written
      and every panel in 0..@layout.panels {
        written.tiles.get(panel) is some(:filled(_) | :missing)
      }
    :resend(id, _) => id == @id
    else => false
  }
}

// A timer never gives up a reservation, or changes which panels are waited for.
spec fn Assembler.has_same_space_and_waits_as(self, earlier: Assembler) -> Bool {
  identical(@left_out, earlier.left_out)
    and identical(@reserved, earlier.reserved)
    and @space == earlier.space
}

pub fn Assembler.new(id: AssemblerId, layout: Layout, space: Size, now: Duration) -> Assembler {
  claim result.left_out.is_empty()

  Assembler { id, layout, space, stamp: Stamp { started: now } }
}

pub fn Assembler.receive(edit self, message: Message, edit out: Outbox) {
  claim every sent in out.sent_since(old out) { @may_send(sent.message) }

  // Space stays reserved until a newer request leaves its group out.
  claim @space == old @space
  claim every group, _ in old @reserved {
    @reserved.has(group)
      or (message is :reserve(requests)
        and requests.stamp > old @manager_stamp
        and not requests.groups.has(group))
  }

  // It keeps each piece for as long as its group is reserved, until storage confirms the frame.
  claim every frame, earlier in old @pictures {
    if @pictures.get(frame) is some(held) {
      every panel, tile in earlier.tiles { tile == :awaited or held.tiles.get(panel) == tile }
    } else {
      not @reserved.has(@layout.group_of(frame))
        or (message is :stored(stored, _) and stored.includes(frame))
    }
  }

  // Once it has heard from a new manager, an earlier one can't change what's reserved.
  claim @manager_stamp >= old @manager_stamp
  claim if message is :roll_call(stamp, _) { @manager_stamp >= stamp }
  claim identical(@reserved, old @reserved)
    or (message is :reserve(requests) and requests.stamp > old @manager_stamp)

  // It waits for every panel but those that the manager's newest message leaves out.
  claim identical(@left_out, match message {
    :reserve(requests) if requests.stamp > old @manager_stamp => requests.left_out
    :roll_call(stamp, left_out) if stamp > old @manager_stamp => left_out
    else => old @left_out
  })

  claim if message is :reserve(requests) { @manager_stamp >= requests.stamp }

  // A panel's place in a picture has nothing but that panel's own answer for that frame.
  claim every frame, held in @pictures {
    every panel, tile in held.tiles {
      ((old @pictures).get(frame) is some(earlier) and earlier.tiles.get(panel) == tile)
        or match tile {
          :awaited => true
          :filled(piece) => message is :piece(given) and given == piece
          :missing => message is :no_piece(sender, lost) and sender == panel and lost == frame
        }
    }
  }

  match message {
    :reserve(requests) => @follow(requests, edit out)
    :roll_call(stamp, left_out) => @answer_roll_call(stamp, left_out, edit out)
    :piece(piece) => @collect(piece.frame, piece.panel, piece)
    :no_piece(panel, frame) => @collect(frame, panel, none)
    :stored(stored, _) => @release(stored)
    else => panic("an assembler was sent another node's message")
  }
}

fn Assembler.follow(edit self, requests: Requests, edit out: Outbox) {
  if requests.stamp <= @manager_stamp { return }
  @manager_stamp = requests.stamp
  @exposed = requests.exposed
  @leave_out(requests.left_out)
  if requests.groups == @reserved { return }
  @reserve(requests.groups)
  @advertise(edit out)
}

// Tells a new manager what it has. From then on, no request from an earlier one can change that.
fn Assembler.answer_roll_call(edit self, stamp: Stamp, left_out: LeftOut, edit out: Outbox) {
  if stamp <= @manager_stamp { return }
  previous = replace(edit @manager_stamp, stamp)
  @leave_out(left_out)
  if stamp.started > previous.started { @advertise(edit out) }
}

// Waits for all the panels but these, even for the pictures that it already holds.
fn Assembler.leave_out(edit self, panels: LeftOut) {
  previous = replace(edit @left_out, panels)
  if panels == previous { return }
  @ready.clear()
  for frame, held in @pictures {
    if held.awaits_only(panels) and not @written.has(frame) { @ready.push(frame, is_older) }
  }
}

// Gives up the groups that are no longer wanted, and then reserves as many new ones as fit.
fn Assembler.reserve(edit self, wanted: Map<Group, Ticket>) {
  @pictures.retain((frame, _) => wanted.has(@layout.group_of(frame)))
  @reserved.retain((group, _) => wanted.has(group))
  @ready.retain(frame => @pictures.has(frame), is_older)
  @written.retain(frame => @pictures.has(frame))
  for group, ticket in wanted {
    if @reserved.has(group) or @reserved.size < @space / @layout.group_size {
      @reserved[group] = ticket
    }
  }
}

// Takes a panel's answer for a frame, which is none if it has no piece.
fn Assembler.collect(edit self, frame: Frame, panel: PanelId, answer: Piece?) {
  if not @reserved.has(@layout.group_of(frame)) or @stored.has(frame) { return }
  edit held = @pictures.get_or_insert(frame, Picture(frame, @layout.panels))
  if not held.awaits(panel) { return }
  match answer {
    some(piece) => held.add(piece)
    none => held.mark_missing(panel)
  }

  // If the panel is left out, the picture was queued without waiting for this answer.
  if held.awaits_only(@left_out) and not @left_out.has(panel) { @ready.push(frame, is_older) }
}

fn Assembler.release(edit self, stored: Frozen<FrameSet>) {
  confirmed = stored.without(@stored)
  for frame in confirmed {
    @stored.add(frame)
    @pictures.swap_remove(frame)
    @written.swap_remove(frame)
  }
}

fn is_older(a: Frame, b: Frame) -> Bool { a < b }

// Assembles the oldest picture that's ready, if there is one. A picture with no pieces takes no
// work. Otherwise the frames that overflowed would hold up those that didn't.
pub fn Assembler.assemble(edit self, edit out: Outbox) {
  claim @has_same_space_and_waits_as(old self)
  claim every sent in out.sent_since(old out) { @may_send(sent.message) }

  // It gives up no piece, and answers in a panel's place only if the manager has left that one out.
  claim every frame, _ in old @pictures { @pictures.has(frame) }
  claim every frame, held in @pictures {
    (old @pictures).get(frame) is some(earlier) and every panel, tile in held.tiles {
      earlier.tiles.get(panel) == tile
        or (earlier.tiles.get(panel) == :awaited and tile == :missing and @left_out.has(panel))
    }
  }

  while @ready.pop(is_older) is some(frame) {
    invariant every sent in out.sent_since(old out) {
      sent.message is :write(id, written)
        and id == @id
        and written.is_settled()
        and @pictures.get(written.frame) is some(kept)
        and identical(kept, written)
    }

    // It's gone if the group's previous assembler got it stored in the meantime.
    edit held = @pictures.get(frame) else continue

    // Any sooner, a piece that still arrived from one of these panels would be turned away.
    held.go_without(@left_out)
    out.send(:storage, :write(@id, held))
    @written.add(frame)
    if held.has_pieces() { return }
  }
}

pub fn Assembler.heartbeat(edit self, edit out: Outbox) {
  claim @has_same_space_and_waits_as(old self) and identical(@pictures, old @pictures)
  claim every sent in out.sent_since(old out) { @may_send(sent.message) }

  @advertise(edit out)
  for frame in @written { out.send(:storage, :write(@id, @pictures[frame])) }
  unstored = @unstored_frames()
  for panel in 0..@layout.panels {
    awaited = unstored.filter(frame => @pictures.get(frame)?.awaits(panel) else true)
    if not awaited.is_empty() { out.send(:panel(panel), :resend(@id, awaited)) }
  }
}

// The frames of its groups that have been exposed, and aren't stored yet.
fn Assembler.unstored_frames(self) -> List<Frame> {
  var unstored = List<Frame>()
  for group, _ in @reserved {
    unstored.append(@stored.absent_in(@layout.start_of(group), @layout.end_of(group, @exposed)))
  }

  unstored
}

fn Assembler.advertise(edit self, edit out: Outbox) {
  out.send(:manager, :advert(@id, Advert {
    stamp: @stamp.next(),
    space: @space,
    reserved: @reserved,
    manager_started: @manager_stamp.started,
  }))
}
