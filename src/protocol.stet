// What the nodes say to each other. Any message may be lost, repeated or overtaken, so each one
// states how things stand and not what has changed, and what matters is said again at heartbeats.
import ./frame_set { Frame, FrameSet }
import ./picture { Count, PanelId, Picture }

// Assemblers are numbered from 0.
pub type AssemblerId = Size

pub type Node = instrument | manager | storage | panel(PanelId) | assembler(AssemblerId)

pub Node is Shown {
  fn text(self) -> Text {
    match self {
      :instrument => "instrument"
      :manager => "manager"
      :storage => "storage"
      :panel(id) => "panel{id}"
      :assembler(id) => "assembler{id}"
    }
  }
}

// What every node knows before the run starts.
pub data Layout { frames: Size, group_size: Count, panels: Count, assemblers: Count }

pub type Message =
  | write(AssemblerId, Picture)  // from an assembler to storage
  | stored(Frozen<FrameSet>)     // from storage: every frame that it has

pub data Envelope { to: Node, message: Message }

// Something for the run log.
pub type Event = | stored(AssemblerId, Picture)

// All that a node does in one step, apart from changing its own state.
pub data Outbox { envelopes: List<Envelope> = [], events: List<Event> = [] }

pub fn Outbox.send(edit self, to: Node, take message: Message) {
  @envelopes.push(Envelope { to, message })
}

pub fn Outbox.log(edit self, take event: Event) { @events.push(event) }

pub fn Outbox.send_to_panels(edit self, layout: Layout, message: Message) {
  for id in 0..layout.panels { @send(:panel(id), message) }
}
