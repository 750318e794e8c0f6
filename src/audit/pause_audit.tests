// Checks the pauses in the log against what the panels really hold and the instrument really does.
import ../protocol { Event }
import ../setup { Setup }
import ../simulation { RunView }

pub data PauseAudit {
  finished: List<Text> = [],       // the summary's line for each request that has been withdrawn
  open: (Duration, Text)? = none,  // when and why the current request was made
  has_stopped: Bool = false,
  exposed: Int = 0,
  full_since: Map<Int, Duration> = Map(),  // has the panels that are at --pause-at or above
}

fn is_full(setup: Setup, held: Int) -> Bool { held * 100 >= setup.panel_buffer * setup.pause_at }

fn seconds(time: Duration) -> Text { "{time.float_seconds().to_fixed(6)}s" }

pub fn PauseAudit.check_event(edit self, run: RunView, event: Event) {
  match event {
    :pause_requested(:filling(id, held)) => {
      expect is_full(run.setup, held)
      if @open is none {
        @open = (run.now, "panel{id} holds {held.with_noun("piece", "pieces")}")
      }
    }
    :pause_requested(:silent(id)) => {
      expect not run.is_trouble_free()
      if @open is none { @open = (run.now, "panel{id} has gone silent") }
    }
    :run_requested => if @open.take() is some((from, reason)) {
      @finished.push("  {seconds(from)} to {seconds(run.now)}: {reason}")
    }
    :paused(frame) => {
      expect @open is not none or not @finished.is_empty()
      expect frame == @exposed and not @has_stopped
      @has_stopped = true
    }
    :resumed(frame) => {
      expect frame == @exposed and @has_stopped and not @finished.is_empty()
      @has_stopped = false
    }
    else => {}
  }
}

// Nothing is exposed during a pause, or once a full panel has had time to stop the instrument.
pub fn PauseAudit.check_exposures(edit self, run: RunView) {
  if run.instrument.exposed != @exposed {
    @exposed += 1
    expect run.instrument.exposed == @exposed and not @has_stopped
    reaction = (run.setup.delay + run.setup.jitter) * 2 + run.setup.pause_lag
    expect not run.is_trouble_free() or @full_since.all((_, since) => run.now < since + reaction)
  }

  for id, slot in run.panels {
    if is_full(run.setup, slot?.buffer.size else 0) {
      _ = @full_since.get_or_insert(id, run.now)
    } else {
      @full_since.swap_remove(id)
    }
  }
}

pub fn PauseAudit.lines(self) -> List<Text> {
  var lines = copy @finished
  if @open is some((from, reason)) { lines.push("  {seconds(from)} to the end: {reason}") }
  ["Pauses requested: {lines.size}"] + lines
}
