// Checks that an assembler gives up an unfinished group only if it was taken back, or was placed
// elsewhere while the manager couldn't hear that assembler. A manager's restart is no reason.
import ../frame_set { FrameSet }
import ../protocol { AssemblerId, Event, Group, Ticket }
import ../simulation { RunView }
import ./arrivals { Arrivals }

// A request for space, and the end of the last round that it was used for. It's replaced if its
// group finishes, and is then placed anew for retakes.
pub data Booking { group: Group, end: Int, is_replaced: Bool = false }

// A request for space for a group, made while some assembler was silent.
pub data Move { ticket: Ticket, at: Duration }

// An unfinished group that an assembler gave up with no recall, and what allowed that.
pub data Departure { assembler: AssemblerId, moves: List<Move>, is_replaced: Bool }

pub data GroupAudit {
  tickets: Map<Ticket, Booking> = Map(),         // every request for space so far
  taken_back: Set<(Int, Group)> = Set(),         // by assembler
  moves: Map<(Int, Group), List<Move>> = Map(),  // by the assembler that was silent
  held: Map<Int, Map<Group, Ticket>> = Map(),    // each one's reservations after the last step
  departures: List<Departure> = [],
}

pub fn GroupAudit.note_event(edit self, run: RunView, arrivals: Arrivals, event: Event) {
  match event {
    :recalled(frames, id, _) => for frame in frames.without(FrameSet()) {
      @taken_back.add((id, Group(frame / run.setup.group)))
    }
    // An assembler that restarts can't tell that a request comes from a manager that's been
    // replaced.
    :fault_began(:crash(:assembler(id))) => for packet in run.network.in_flight() {
      if packet.to == :assembler(id)
          and packet.message is :reserve(requests)
          and requests.stamp.started < arrivals.manager_started {
        for group, _ in requests.groups { @taken_back.add((id, group)) }
      }
    }
    else => {}
  }
}

pub fn GroupAudit.note_placements(edit self, run: RunView, arrivals: Arrivals) {
  node = run.manager else return
  for group, placement in node.placements {
    if edit @tickets.get(placement.ticket) is some(known) {
      known.end = node.round.end
      continue
    }

    for _, edit earlier in @tickets {
      if earlier.group == group and earlier.end < node.round.end { earlier.is_replaced = true }
    }

    @tickets[placement.ticket] = Booking { group, end: node.round.end }
    for id in 0..run.assemblers.size {
      if not is_silent(run, arrivals, id) { continue }
      @moves.get_or_insert((id, group), []).push(Move { ticket: placement.ticket, at: run.now })
    }
  }
}

// An advert that arrives at this very time may not have been delivered yet, so it doesn't count.
fn is_silent(run: RunView, arrivals: Arrivals, id: AssemblerId) -> Bool {
  run.now - arrivals.unheard_since(:assembler(id), run.now - 1us) > run.setup.policy().timeout
}

pub fn GroupAudit.check_reservations(edit self, run: RunView) {
  for id, slot in run.assemblers {
    before = @held.swap_remove(id) else Map()
    node = slot else continue
    for group, ticket in before {
      if node.reserved.has(group) or @taken_back.has((id, group)) { continue }
      booking = @tickets[ticket]
      first = Int(group) * run.setup.group
      end = min(first + run.setup.group, booking.end)
      if run.storage.stored.first_absent(first) >= end { continue }

      moves = @moves.get((id, group)) else []
      expect booking.is_replaced or not moves.is_empty()
      @departures.push(Departure { assembler: id, moves, is_replaced: booking.is_replaced })
    }

    @held[id] = node.reserved
  }
}
