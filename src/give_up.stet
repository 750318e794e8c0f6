// The rule for giving up. A run is given up once it has made no progress for --give-up. So that one
// that could still finish isn't cut short, however small --give-up is, there are these allowances:
// - for a fault that's going to end: `will_fault_end`
// - for trying each assembler in turn: `allow_another_turn`
// - for the time that the nodes take to act: `time_to_act`
// - for one --panel-wait: `count_after_one_wait`
// - for a later wait that's still going on: `is_waiting_out_panel`
// - for a wait that lost messages have interrupted: `is_wait_put_off`
// - for getting going again after a wait: `allow_time_without_panel`
import ./manager { Manager }
import ./picture { PanelId }
import ./protocol { AssemblerId, Event, Node, Recall }
import ./setup { Setup, time_for }

// About 31,000 years. A Duration holds 36,000, which leaves room for the slowest timer's next tick.
const end_of_time = 1_000_000_000_000s

// Watches a run from outside, and says when to give it up.
pub type Watchdog {
  setup: Setup,
  stuck_from: Duration = 0s,  // --give-up counts from this time, which may be yet to come
  recalls: Map<(AssemblerId, Recall), Set<Duration>> = Map(),  // since the last progress
  has_manager_restarted: Bool = false,
}

pub fn Watchdog.new(setup: Setup) -> Watchdog {
  var watchdog = Watchdog { setup }
  watchdog.note_progress(0s)
  watchdog
}

// `running` is the manager, unless it has crashed.
pub fn Watchdog.gives_up(self, running: Manager?, now: Duration) -> Bool {
  if now >= end_of_time { return true }
  stuck_for = now - @stuck_from
  if stuck_for < @setup.give_up { return false }  // Nearly every step stops here.
  if @is_waiting_out_panel(running) or @will_fault_end(now) { return false }

  time_to_act = @time_to_act(running)
  stuck_for - @setup.give_up >= time_to_act
    and not @is_wait_put_off(running, @setup.give_up + time_to_act, now)
}

pub fn Watchdog.note_event(edit self, event: Event, now: Duration) {
  match event {
    :picture_stored(_, _) => @note_progress(now)
    :fault_ended(trouble) => {
      @note_progress(now)
      if trouble == :crash(:manager) { @has_manager_restarted = true }
    }
    :recalled(_, id, recall) => @allow_another_turn(id, recall, now)
    :left_out(_) => @allow_time_without_panel(now)
    else => {}
  }
}

// The run has got somewhere: a frame was exposed or stored, or a fault ended.
pub fn Watchdog.note_progress(edit self, now: Duration) {
  @recalls = Map()
  @count_after_one_wait(now)
}

// A panel may have died just now, and then nothing can happen until the manager has waited for it.
fn Watchdog.count_after_one_wait(edit self, now: Duration) {
  @stuck_from = now + (@setup.panel_wait else 0s)
}

// The manager may have to try every assembler, so the end of each one's turn restarts the count.
// A fault may have held up its first turn, but if it fails twice, it has really failed.
fn Watchdog.allow_another_turn(edit self, id: AssemblerId, recall: Recall, now: Duration) {
  edit times = @recalls.get_or_insert((id, recall), Set())
  if times.size == 2 { return }
  times.add(now)
  @count_after_one_wait(now)
}

// However long a wait has taken, the run needs time after it to store its next frame.
fn Watchdog.allow_time_without_panel(edit self, now: Duration) {
  @stuck_from = max(@stuck_from, now)
}

// The fault may be all that holds the run up.
fn Watchdog.will_fault_end(self, now: Duration) -> Bool {
  @setup.faults.any(fault => fault.is_active(now) and fault.until is not none)
}

// The time for an exposure, for the manager to learn how things stand, and for the longest turn
// that it then gives an assembler. It only acts at heartbeats. After a restart, its roll call has
// to reach the assemblers first, which can outlast a timeout.
fn Watchdog.time_to_act(self, running: Manager?) -> Duration {
  policy = @setup.policy()
  trip = @setup.delay + @setup.jitter
  roll_call = if running is not none and @has_manager_restarted { trip } else { 0s }
  reaction = trip + max(policy.timeout, roll_call) + @setup.heartbeat * 2
  turn = running?.longest_turn() else policy.patience
  time_for(1, @setup.rate) + reaction + turn
}

// Whether the manager will go on without another panel, if nothing changes but the time. A panel
// can die during the wait for another, so allowing for one wait isn't always enough.
fn Watchdog.is_waiting_out_panel(self, running: Manager?) -> Bool {
  @setup.panel_wait is not none
    and running is some(node)
    and node.panels.is_waiting_for_any(node.now)
    and node.panels.hears_any(node.now)
}

// Lost messages can make the working panels look silent too, which only puts off the end of the
// wait for a dead one. That's so until every working one has gone unheard for `limit`.
fn Watchdog.is_wait_put_off(self, running: Manager?, limit: Duration, now: Duration) -> Bool {
  if @setup.panel_wait is none { return false }
  node = running else return false
  var awaits_dead_panel = false, hears_working_panel = false
  for id, heard_at in node.panels.heard_at {
    if @is_dead(id, now) {
      if node.panels.is_waiting_for(id, node.now) { awaits_dead_panel = true }
    } else if heard_at is some(time) and now - time < limit {
      hears_working_panel = true
    }
  }

  awaits_dead_panel and hears_working_panel
}

// Whether the panel really has crashed, or is cut off from the manager.
fn Watchdog.is_dead(self, id: PanelId, now: Duration) -> Bool {
  panel = Node.panel(id)
  @setup.faults.any(fault => {
    fault.is_active(now) and (fault.trouble == :crash(panel) or fault.separates(panel, :manager))
  })
}
