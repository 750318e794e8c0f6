// Words the run log: a line for each event, and a summary by frame number.
import ./frame_set { Frame, FrameSet }
import ./picture { PanelId, Picture }
import ./protocol { Event, Loss, Node, PauseReason, Retake }

pub fn line(now: Duration, event: Event) -> Text { "{clock(now).pad_start(11)}  {describe(event)}" }

fn clock(time: Duration) -> Text {
  "{time.seconds()}.{(time.micros() % 1_000_000).zero_pad(6)}s"
}

fn describe(event: Event) -> Text {
  match event {
    :routed(frames, id) => "{name_frames(frames)} routed to {Node.assembler(id)}"
    :recalled(frames, id, recall) =>
      "{name_frames(frames)} taken back from {Node.assembler(id)}: {recall.reason}"
    :lost(id, frame, loss) => "frame {frame} lost by {Node.panel(id)}: {loss.reason}"
    :picture_stored(id, picture) if picture.is_complete() =>
      "frame {picture.frame} complete, stored by {Node.assembler(id)}"
    :picture_stored(id, picture) => {
      panels = picture.missing_panels().map(panel => "{Node.panel(panel)}").join(", ")
      "frame {picture.frame} incomplete, stored by {Node.assembler(id)} without {panels}"
    }
    :left_out(id) => "manager goes on without {Node.panel(id)}"
    :heard_again(id) => "manager hears {Node.panel(id)} again"
    :pause_requested(reason) => "manager asks the instrument to pause: {explain(reason)}"
    :run_requested => "manager asks the instrument to run"
    :paused(frame) => "instrument paused before frame {frame}"
    :resumed(frame) => "instrument resumed at frame {frame}"
    :retake_requested(frames) => "manager asks for a retake of {name_frames(frames)}"
    :retaken(retake) => "frame {retake.frame} is a retake of frame {retake.original}"
    :fault_began(trouble) => "fault {trouble} begins"
    :fault_ended(trouble) => "fault {trouble} ends"
  }
}

fn explain(reason: PauseReason) -> Text {
  match reason {
    :filling(id, held) => "{Node.panel(id)} holds {held.with_noun("piece", "pieces")}"
    :silent(id) => "{Node.panel(id)} has gone silent"
  }
}

fn name_frames(frames: FrameSet) -> Text {
  if frames.count() == 1 { "frame {frames}" } else { "frames {frames}" }
}

// How things stand when a run ends.
pub data Ending {
  at: Duration,
  planned: Size,
  wanted: Size,  // the planned frames, and all the retakes that fell due
  exposed: Size,
  held: List<List<Frame>>,  // the frames in each panel's buffer
  allows_retakes: Bool = false,
}

data Pause { from: Duration, until: Duration? = none, reason: PauseReason }

pub type Summary {
  stored: FrameSet = FrameSet(),
  complete: FrameSet = FrameSet(),
  missing: Map<(PanelId, Frame), Loss> = Map(),
  pauses: List<Pause> = [],
  retakes: List<Retake> = [],
}

pub fn Summary.new() -> Summary { Summary {} }

pub fn Summary.record(edit self, now: Duration, event: Event) {
  // A piece is missing from when it's lost, unless its frame is stored already, and until a picture
  // is stored that has it. One that was never lost is missing if its picture is stored without it.
  claim every key: (PanelId, Frame) {
    match event {
      :lost(panel, frame, loss) if key == (panel, frame) and not (old @stored).includes(frame) =>
        @missing.get(key) == loss
      :picture_stored(_, picture)
        if picture.frame == key.1 and picture.tiles.get(key.0) is some(:filled(_)) =>
          not @missing.has(key)
      :picture_stored(_, picture)
        if picture.frame == key.1 and picture.tiles.get(key.0) is some(:missing) =>
          @missing.get(key) == ((old @missing).get(key) else :left_out)
      else => @missing.get(key) == (old @missing).get(key)
    }
  }

  // Only a stored picture counts, and it's complete only if it has every piece.
  claim every frame: Frame {
    if event is :picture_stored(_, picture) and picture.frame == frame {
      @stored.includes(frame)
        and @complete.includes(frame) == (picture.is_complete() or (old @complete).includes(frame))
    } else {
      @stored.includes(frame) == (old @stored).includes(frame)
        and @complete.includes(frame) == (old @complete).includes(frame)
    }
  }

  claim @retakes == if event is :retaken(retake) { old @retakes + [retake] } else { old @retakes }

  match event {
    :lost(panel, frame, loss) => if not @stored.has(frame) { @missing[(panel, frame)] = loss }
    :picture_stored(_, picture) => @record_picture(picture)
    // A manager that has restarted may repeat its last request.
    :pause_requested(reason) => if not @is_pausing() { @pauses.push(Pause { from: now, reason }) }
    :run_requested => if @is_pausing() { @pauses[@pauses.size - 1].until = now }
    :retaken(retake) => @retakes.push(retake)
    :routed(_, _) | :recalled(_, _, _) | :paused(_) | :resumed(_) => {}
    :left_out(_) | :heard_again(_) | :retake_requested(_) | :fault_began(_) | :fault_ended(_) => {}
  }
}

fn Summary.is_pausing(self) -> Bool { @pauses.last() is some(pause) and pause.until is none }

fn Summary.record_picture(edit self, picture: Picture) {
  claim every key: (PanelId, Frame) {
    match picture.tiles.get(key.0) {
      some(:filled(_)) if picture.frame == key.1 => not @missing.has(key)
      some(:missing) if picture.frame == key.1 =>
        @missing.get(key) == ((old @missing).get(key) else :left_out)
      else => @missing.get(key) == (old @missing).get(key)
    }
  }

  @stored.add(picture.frame)
  if picture.is_complete() { @complete.add(picture.frame) }

  for panel, tile in picture.tiles {
    // A piece outlives its panel's crash if an assembler already had it.
    if tile is :filled(_) { @missing.swap_remove((panel, picture.frame)) }
    if tile is :missing {
      _ = @missing.get_or_insert((panel, picture.frame), :left_out)
    }
  }
}

pub fn Summary.lines(self, ending: Ending) -> List<Text> {
  claim result.has(tally("Complete pictures", @complete))
  claim if ending.allows_retakes {
    result.has(tally("Recovered", @recovered()))
      and result.has(tally("Still lacking", @lacking(ending)))
  }

  // Each missing piece's frame is on the line for its panel and cause.
  claim every key, loss in @missing {
    @missing_by_cause().get((key.0, loss)) is some(frames)
      and frames.includes(key.1)
      and result.has(missing_line(key.0, loss, frames))
  }

  // Each piece that a panel holds and storage lacks is on that panel's line.
  claim every panel, buffer in ending.held {
    every frame in buffer {
      if frame < ending.wanted and not @stored.includes(frame) {
        @unstored(buffer).includes(frame) and result.has(held_line(panel, @unstored(buffer)))
      }
    }
  }

  var lines: List<Text> = ["Run ended at {clock(ending.at)}."]
  lines.push(tally("Complete pictures", @complete))
  lines.push(tally("Incomplete pictures", FrameSet.of(@stored.without(@complete))))
  if @stored.first_absent(0) < ending.wanted { lines.append(@unfinished_lines(ending)) }
  lines + @missing_lines() + @pause_lines() + @retake_lines(ending)
}

fn tally(title: Str, frames: FrameSet) -> Text {
  if frames.is_empty() { "{title}: 0" } else { "{title}: {frames.count()} ({name_frames(frames)})" }
}

fn Summary.unfinished_lines(self, ending: Ending) -> List<Text> {
  claim every panel, buffer in ending.held {
    @unstored(buffer).is_empty() or result.has(held_line(panel, @unstored(buffer)))
  }

  var lines: List<Text> = [
    tally("Unfinished pictures", FrameSet.of(@stored.absent_in(0, ending.exposed))),
  ]
  for panel, frames in ending.held {
    held = @unstored(frames)
    if not held.is_empty() { lines.push(held_line(panel, held)) }
  }

  lines.push("Exposures not taken: {ending.wanted - ending.exposed}")
  lines
}

fn Summary.unstored(self, frames: [Frame]) -> FrameSet {
  claim every frame: Frame {
    result.includes(frame) == (frames.has(frame) and not @stored.includes(frame))
  }

  FrameSet.of(frames.filter(frame => not @stored.has(frame)))
}

fn held_line(panel: PanelId, frames: FrameSet) -> Text {
  "  {Node.panel(panel)} still holds {name_frames(frames)}"
}

fn Summary.missing_lines(self) -> List<Text> {
  claim every cause, frames in @missing_by_cause() {
    result.has(missing_line(cause.0, cause.1, frames))
  }

  by_cause = @missing_by_cause()
  var lines: List<Text> = ["Missing pieces: {@missing.size}"]
  for (panel, loss) in by_cause.keys().sorted_by(cause => (cause.0, Int(cause.1))) {
    lines.push(missing_line(panel, loss, by_cause[(panel, loss)]))
  }

  lines
}

fn Summary.missing_by_cause(self) -> Map<(PanelId, Loss), FrameSet> {
  claim every key, loss in @missing {
    result.get((key.0, loss)) is some(frames) and frames.includes(key.1)
  }

  claim every cause, frames in result {
    every frame: Frame {
      if frames.includes(frame) { @missing.get((cause.0, frame)) == cause.1 }
    }
  }

  var by_cause = Map<(PanelId, Loss), FrameSet>()
  for (panel, frame), loss in @missing {
    by_cause.get_or_insert((panel, loss), FrameSet()).add(frame)
  }

  by_cause
}

fn missing_line(panel: PanelId, loss: Loss, frames: FrameSet) -> Text {
  "  {Node.panel(panel)}, {loss.reason}: {name_frames(frames)}"
}

fn Summary.pause_lines(self) -> List<Text> {
  var lines: List<Text> = ["Pauses requested: {@pauses.size}"]
  for pause in @pauses {
    until = pause.until.map(time => clock(time)) else "the end"
    lines.push("  {clock(pause.from)} to {until}: {explain(pause.reason)}")
  }

  lines
}

fn Summary.retake_lines(self, ending: Ending) -> List<Text> {
  if not ending.allows_retakes { return [] }
  var lines: List<Text> = ["Retakes: {@retakes.size}"]
  for retakes in @retakes.chunks_by(retake => retake.round) {
    originals = FrameSet.of(retakes.map(retake => retake.original))
    frames = FrameSet.of(retakes.map(retake => retake.frame))
    lines.push("  round {retakes[0].round}: {name_frames(originals)} as {name_frames(frames)}")
  }

  lines + [tally("Recovered", @recovered()), tally("Still lacking", @lacking(ending))]
}

spec fn Summary.has_complete_retake(self, frame: Int) -> Bool {
  any retake in @retakes {
    retake.original == frame and @complete.includes(retake.frame)
  }
}

fn Summary.recovered(self) -> FrameSet {
  claim every frame: Frame { result.includes(frame) == @has_complete_retake(frame) }

  FrameSet.of(@retakes.filter(retake => @complete.has(retake.frame)).map(retake => retake.original))
}

// The planned frames that have no complete picture, their own or a retake's.
pub fn Summary.lacking(self, ending: Ending) -> FrameSet {
  claim every frame: Frame {
    result.includes(frame)
      == (frame < ending.planned
        and (frame >= ending.exposed
          or not (@complete.includes(frame) or @has_complete_retake(frame))))
  }

  // Those that were never exposed may be too many to visit.
  var lacking = FrameSet.span(ending.exposed, ending.planned)
  recovered = @recovered()
  spoiled = @complete.absent_in(0, min(ending.exposed, ending.planned))
  for at, frame in spoiled {
    invariant every other: Frame {
      lacking.includes(other)
        == (ending.exposed <= other < ending.planned
          or (spoiled[..at].has(other) and not recovered.includes(other)))
    }

    if not recovered.has(frame) { lacking.add(frame) }
  }

  lacking
}
