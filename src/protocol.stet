// What the nodes say to each other. Any message may be lost, repeated or overtaken, so each one
// states how things stand and not what has changed, and what matters is said again at heartbeats.
import ./fault { Trouble }
import ./frame_set { Frame, FrameSet }
import ./picture { Count, PanelId, Picture, Piece }
import ./round { Round, RoundNumber }

// Assemblers are numbered from 0.
pub type AssemblerId = Size

pub type Node = instrument | manager | storage | panel(PanelId) | assembler(AssemblerId)

pub Node is Shown {
  fn text(self) -> Text {
    match self {
      :instrument => "instrument"
      :manager => "manager"
      :storage => "storage"
      :panel(id) => "panel{id}"
      :assembler(id) => "assembler{id}"
    }
  }
}

// What every node knows before the run starts.
pub data Layout {
  frames: Size,              // the planned ones
  retakes: RoundNumber = 0,  // the most rounds that may follow them
  group_size: Count,
  panels: Count,
  assemblers: Count,
}

// A run of neighboring frames. Since all nodes share the layout, they agree on the frame numbers at
// which a destination can change.
pub type Group = distinct Int

pub fn Layout.group_of(self, frame: Frame) -> Group {
  claim Int(result) * @group_size <= frame < (Int(result) + 1) * @group_size

  Group(frame / @group_size)
}

pub fn Layout.start_of(self, group: Group) -> Frame { Int(group) * @group_size }

// The frame after the group's last, counting only the frames below `limit`. A short group can grow,
// when retakes fall in it.
pub fn Layout.end_of(self, group: Group, limit: Frame) -> Frame {
  claim result == min((Int(group) + 1) * @group_size, limit)

  min(@start_of(group) + @group_size, limit)
}

// Orders what one node says, so that a late message can't undo a newer one. A node that restarts
// counts from 0 again, but has a later `started`. Different nodes' stamps are never compared.
pub data Stamp { started: Duration = 0s, count: Int = 0 }

pub Stamp is Ordered

pub fn Stamp.next(edit self) -> Stamp {
  @count += 1
  self
}

// Names one request for space. A group can be taken from an assembler and later offered to it
// again, and the old grant mustn't pass for an answer to the new request. A later request has a
// greater ticket, even if the manager has restarted in between.
pub type Ticket = Stamp

// The panels that the manager has gone on without.
pub type LeftOut = Frozen<Set<PanelId>>

// All the groups that the manager wants one assembler to have space for.
pub data Requests { stamp: Stamp, groups: Map<Group, Ticket>, exposed: Size, left_out: LeftOut }

// An assembler's buffer size in frames, and the groups that it's reserved for.
pub data Advert {
  stamp: Stamp,
  space: Size,
  reserved: Map<Group, Ticket>,
  manager_started: Duration = 0s,  // names the newest manager that it has heard from
}

pub data Placement { assembler: AssemblerId, ticket: Ticket }

// Where the panels are to send each group. It has only the groups whose space has been granted.
pub data Routes {
  stamp: Stamp = Stamp {},
  groups: Map<Group, Placement> = Map(),
  end: Frame = 0,  // from this frame on, retakes wait for their group to be given space again
}

// How many exposures a panel has seen, and how many pieces its buffer holds.
pub data Status { stamp: Stamp, exposed: Size, held: Size }

pub type Command = pause | run

// All that the manager wants of the instrument. It's one message so that a round can't arrive ahead
// of the pause that should hold it back. With no command, the instrument's last one stands.
pub data Orders { stamp: Stamp, command: Command?, round: Frozen<Round> }

// An exposure that takes a planned frame again.
pub data Retake { round: RoundNumber, frame: Frame, original: Frame }

pub type Message =
  | orders(Orders)                           // from the manager to the instrument
  | reserve(Requests)                        // from the manager to an assembler
  | roll_call(Stamp, LeftOut)                // the same, until it knows what that one has reserved
  | advert(AssemblerId, Advert)              // from an assembler to the manager
  | routes(Frozen<Routes>)                   // from the manager to the panels
  | status(PanelId, Status)                  // from a panel to the manager
  | piece(Piece)                             // from a panel to an assembler
  | no_piece(PanelId, Frame)                 // the same, for a piece that will never come
  | resend(AssemblerId, List<Frame>)         // from an assembler to a panel
  | write(AssemblerId, Picture)              // from an assembler to storage
  | stored(Frozen<FrameSet>, Frozen<Round>)  // from storage: its frames, and the latest round due

pub data Envelope { to: Node, message: Message }

// The ways that a piece can be lost. A panel logs each of them but the last, which only shows when
// a picture is stored without a piece that its panel still had.
pub table Loss | reason: Str {
  overflow     | "buffer overflow"
  readout      | "failed readout"
  crash        | "crash"
  left_out     | "not waited for"
}

// Why the manager asks for a pause.
pub type PauseReason = filling(PanelId, held: Size) | silent(PanelId)

// Why the manager takes a group back from an assembler.
pub table Recall | reason: Str {
  silent         | "it has gone silent"
  stuck          | "it is storing nothing"
  displaced      | "an older group needs the space"
}

// Something for the run log.
pub type Event =
  | routed(FrameSet, AssemblerId)  // the panels have been told where to send these frames
  | recalled(FrameSet, AssemblerId, Recall)
  | lost(PanelId, Frame, Loss)            // a panel has lost its piece
  | picture_stored(AssemblerId, Picture)  // storage has this assembler's picture
  | left_out(PanelId)                     // the manager goes on without this panel
  | heard_again(PanelId)                  // it counts again
  | pause_requested(PauseReason)
  | run_requested
  | paused(Frame)   // the instrument has stopped before this frame
  | resumed(Frame)  // it has started again with this one
  | retake_requested(FrameSet)
  | retaken(Retake)
  | fault_began(Trouble)
  | fault_ended(Trouble)

// All that a node does in one step, apart from changing its own state.
pub data Outbox { envelopes: List<Envelope> = [], events: List<Event> = [] }

// Nothing that was sent earlier has been changed or taken back.
pub spec fn Outbox.extends(self, earlier: Outbox) -> Bool {
  earlier.envelopes.size <= @envelopes.size
    and every at, sent in earlier.envelopes { identical(@envelopes[at], sent) }
}

// What has been sent since the outbox was `earlier`.
pub spec fn Outbox.sent_since(self, earlier: Outbox) -> [Envelope] {
  @envelopes[min(earlier.envelopes.size, @envelopes.size)..]
}

pub fn Outbox.send(edit self, to: Node, take message: Message) {
  @envelopes.push(Envelope { to, message })
}

pub fn Outbox.log(edit self, take event: Event) { @events.push(event) }

pub fn Outbox.send_to_panels(edit self, layout: Layout, message: Message) {
  claim @extends(old self) and @sent_since(old self).size == layout.panels
  claim every id, sent in @sent_since(old self) {
    sent.to is :panel(to) and to == id and identical(sent.message, message)
  }

  for id in 0..layout.panels { @send(:panel(id), message) }
}
