// Words the run log: a line for each event, and a summary by frame number.
import ./frame_set { Frame, FrameSet }
import ./picture { PanelId, Picture }
import ./protocol { Event, Loss, Node, PauseReason }

pub fn line(now: Duration, event: Event) -> Text { "{clock(now).pad_start(11)}  {describe(event)}" }

fn clock(time: Duration) -> Text {
  "{time.seconds()}.{(time.micros() % 1_000_000).zero_pad(6)}s"
}

fn describe(event: Event) -> Text {
  match event {
    :routed(frames, id) => "{name_frames(frames)} routed to {Node.assembler(id)}"
    :recalled(frames, id, recall) =>
      "{name_frames(frames)} taken back from {Node.assembler(id)}: {recall.reason}"
    :lost(id, frame, loss) => "frame {frame} lost by {Node.panel(id)}: {loss.reason}"
    :stored(id, stored) if stored.is_complete() =>
      "frame {stored.frame} complete, stored by {Node.assembler(id)}"
    :stored(id, stored) => {
      panels = stored.missing_panels().map(panel => "{Node.panel(panel)}").join(", ")
      "frame {stored.frame} incomplete, stored by {Node.assembler(id)} without {panels}"
    }
    :pause_requested(reason) => "manager asks the instrument to pause: {explain(reason)}"
    :run_requested => "manager asks the instrument to run"
    :paused(frame) => "instrument paused before frame {frame}"
    :resumed(frame) => "instrument resumed at frame {frame}"
    :fault_began(trouble) => "fault {trouble} begins"
    :fault_ended(trouble) => "fault {trouble} ends"
  }
}

fn explain(reason: PauseReason) -> Text {
  match reason {
    :filling(id, held) => "{Node.panel(id)} holds {held.with_noun("piece", "pieces")}"
    :silent(id) => "{Node.panel(id)} has gone silent"
  }
}

fn name_frames(frames: FrameSet) -> Text {
  if frames.count() == 1 { "frame {frames}" } else { "frames {frames}" }
}

// How things stand when a run ends. `held` has the frames in each panel's buffer.
pub data Ending { at: Duration, planned: Size, exposed: Size, held: List<List<Frame>> }

data Pause { from: Duration, until: Duration? = none, reason: PauseReason }

pub type Summary {
  stored: FrameSet = FrameSet(),
  complete: FrameSet = FrameSet(),
  missing: Map<(PanelId, Frame), Loss> = Map(),
  pauses: List<Pause> = [],
}

pub fn Summary.new() -> Summary { Summary {} }

pub fn Summary.record(edit self, now: Duration, event: Event) {
  match event {
    :lost(panel, frame, loss) => if not @stored.has(frame) { @missing[(panel, frame)] = loss }
    :stored(_, stored) => @record_picture(stored)
    // A manager that has restarted may repeat its last request.
    :pause_requested(reason) => if not @is_pausing() { @pauses.push(Pause { from: now, reason }) }
    :run_requested => if @is_pausing() { @pauses[@pauses.size - 1].until = now }
    :routed(_, _) | :recalled(_, _, _) | :paused(_) | :resumed(_) => {}
    :fault_began(_) | :fault_ended(_) => {}
  }
}

fn Summary.is_pausing(self) -> Bool { @pauses.last() is some(pause) and pause.until is none }

fn Summary.record_picture(edit self, stored: Picture) {
  @stored.add(stored.frame)
  if stored.is_complete() { @complete.add(stored.frame) }

  // A piece outlives its panel's crash if an assembler already had it.
  for panel, tile in stored.tiles {
    if tile is :filled(_) { @missing.swap_remove((panel, stored.frame)) }
  }
}

pub fn Summary.complete_count(self) -> Int { @complete.count() }

pub fn Summary.lines(self, ending: Ending) -> List<Text> {
  var lines: List<Text> = ["Run ended at {clock(ending.at)}."]
  lines.push(tally("Complete pictures", @complete))
  lines.push(tally("Incomplete pictures", FrameSet.of(@stored.without(@complete))))
  if @stored.count() < ending.planned { lines.append(@unfinished_lines(ending)) }
  lines + @missing_lines() + @pause_lines()
}

fn tally(title: Str, frames: FrameSet) -> Text {
  if frames.is_empty() { "{title}: 0" } else { "{title}: {frames.count()} ({name_frames(frames)})" }
}

fn Summary.unfinished_lines(self, ending: Ending) -> List<Text> {
  var lines: List<Text> = [
    tally("Unfinished pictures", FrameSet.of(@stored.absent_in(0, ending.exposed))),
  ]
  for panel, frames in ending.held {
    held = FrameSet.of(frames.filter(frame => not @stored.has(frame)))
    if not held.is_empty() {
      lines.push("  {Node.panel(panel)} still holds {name_frames(held)}")
    }
  }

  lines.push("Exposures not taken: {ending.planned - ending.exposed}")
  lines
}

fn Summary.missing_lines(self) -> List<Text> {
  var by_cause = Map<(PanelId, Loss), List<Frame>>()
  for (panel, frame), loss in @missing { by_cause.get_or_insert((panel, loss), []).push(frame) }

  var lines: List<Text> = ["Missing pieces: {@missing.size}"]
  for (panel, loss) in by_cause.keys().sorted_by(cause => (cause.0, Int(cause.1))) {
    frames = FrameSet.of(by_cause[(panel, loss)])
    lines.push("  {Node.panel(panel)}, {loss.reason}: {name_frames(frames)}")
  }

  lines
}

fn Summary.pause_lines(self) -> List<Text> {
  var lines: List<Text> = ["Pauses requested: {@pauses.size}"]
  for pause in @pauses {
    until = pause.until.map(time => clock(time)) else "the end"
    lines.push("  {clock(pause.from)} to {until}: {explain(pause.reason)}")
  }

  lines
}
