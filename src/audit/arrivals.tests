// The audits' own record of what really reaches the manager, to judge a node's silence by.
import ../fault { Fault }
import ../network { Packet }
import ../protocol { Event, Node, Stamp }

// An assembler's advert or a panel's status, and when it reaches the manager.
data Arrival { from: Node, stamp: Stamp, at: Duration }

pub type Arrivals { pub readonly manager_started: Duration = 0s, all: List<Arrival> = [] }

pub fn Arrivals.new() -> Arrivals { Arrivals {} }

pub fn Arrivals.note_event(edit self, event: Event, now: Duration) {
  if event is :fault_ended(:crash(:manager)) { @manager_started = now }
}

pub fn Arrivals.note_packet(edit self, packet: Packet, faults: [Fault]) {
  stamp = match packet.message {
    :advert(_, advert) => advert.stamp
    :status(_, status) => status.stamp
    else => return
  }

  is_cut =
    faults.any(fault => fault.is_active(packet.arrival) and fault.separates(packet.from, packet.to))
  if not is_cut {
    @all.push(Arrival { from: packet.from, stamp, at: packet.arrival })
  }
}

// When the manager last had news of the node, up to and including `until`, or else when it started.
// A message that's a repeat or has been overtaken isn't news.
pub fn Arrivals.unheard_since(self, node: Node, until: Duration) -> Duration {
  newest = @all
    .filter(arrival => arrival.from == node and @manager_started <= arrival.at <= until)
    .max_by(arrival => (arrival.stamp, until - arrival.at))
  newest?.at else @manager_started
}

// Whether anything from the node arrived between these times, even if it wasn't news.
pub fn Arrivals.has_any_between(self, node: Node, from: Duration, until: Duration) -> Bool {
  @all.any(arrival => arrival.from == node and from <= arrival.at < until)
}
