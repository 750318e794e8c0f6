// Checks the panels that are left out, against the statuses that really reached the manager.
import ../network { Packet }
import ../picture { PanelId }
import ../protocol { Event }
import ../simulation { RunView }
import ./arrivals { Arrivals }

pub data WaitAudit { left_out: Set<PanelId> = Set(), ever_left_out: Set<PanelId> = Set() }

pub fn WaitAudit.check_event(edit self, run: RunView, arrivals: Arrivals, event: Event) {
  match event {
    :left_out(id) => {
      expect run.now.round_down(run.setup.heartbeat) == run.now
      expect run.setup.panel_wait is some(wait)
        and run.now - arrivals.unheard_since(:panel(id), run.now) > max(wait, run.setup.timeout)
      expect not @left_out.has(id) and @left_out.size + 1 < run.setup.panels
      @left_out.add(id)
      @ever_left_out.add(id)
    }
    :heard_again(id) => {
      expect @left_out.has(id) and arrivals.unheard_since(:panel(id), run.now) == run.now
      @left_out.swap_remove(id)
    }
    :pause_requested(:silent(id) | :filling(id, _)) =>
      expect not @left_out.has(id) or run.storage.round.number > 0
    :fault_ended(:crash(:manager)) => @left_out.clear()
    else => {}
  }
}

// The assemblers are told to leave out just the panels that the log says.
pub fn WaitAudit.check_packet(self, packet: Packet) {
  match packet.message {
    :reserve(requests) => expect requests.left_out.value == @left_out
    :roll_call(_, left_out) => expect left_out.value == @left_out
    else => {}
  }
}
