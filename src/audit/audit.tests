// Watches a whole run from outside, and checks the rules in NOTES.md after every step.
import ../frame_set { FrameSet }
import ../picture { Picture, Piece }
import ../protocol { Event, Loss, Node }
import ../retake_model { RetakeModel }
import ../run_log { Ending, Summary }
import ../setup { Setup }
import ../simulation { RunView, Simulation, true_pixels, view_of }
import ./arrivals { Arrivals }
import ./group_audit { GroupAudit }
import ./pause_audit { PauseAudit }
import ./wait_audit { WaitAudit }

pub data Audit {
  model: RetakeModel,
  packets_seen: Int = 0,
  reservations: Set<(Node, Int)> = Set(),  // each assembler and group that space was ever held for
  lost: Map<(Int, Int), Loss> = Map(),     // by panel and frame
  unawaited: Set<(Int, Int)> = Set(),      // the same, for pieces that weren't lost, nor stored
  routed: Set<(Int, Int)> = Set(),         // by assembler and frame
  pictures: Map<Int, Picture> = Map(),
  summary: Summary = Summary(),
  arrivals: Arrivals = Arrivals(),
  pauses: PauseAudit = PauseAudit {},
  groups: GroupAudit = GroupAudit {},
  waits: WaitAudit = WaitAudit {},
}

// Checks a run at every step.
pub fn audit_run(setup: Setup) -> Audit {
  var run = Simulation(setup), audit = Audit { model: RetakeModel(setup) }
  while not run.is_over() {
    events = run.step()
    audit.check_step(view_of(run), events)
    if not events.is_empty() { audit.check_summary(view_of(run), run.ending()) }
  }

  audit.check_summary(view_of(run), run.ending())
  audit
}

fn Audit.check_step(edit self, run: RunView, events: [Event]) {
  for event in events { @check_event(run, event) }
  @check_space(run)
  @check_new_packets(run)
  @check_buffers(run)
  @groups.note_placements(run, @arrivals)
  @groups.check_reservations(run)
  @pauses.check_exposures(run)
}

fn Audit.check_event(edit self, run: RunView, event: Event) {
  @summary.record(run.now, event)
  @model.check_event(event)
  @arrivals.note_event(event, run.now)
  @pauses.check_event(run, event)
  @groups.note_event(run, @arrivals, event)
  @waits.check_event(run, @arrivals, event)
  match event {
    :lost(id, frame, loss) => {
      expect not @lost.has((id, frame))
      @lost[(id, frame)] = loss
      expect match loss {
        :overflow => run.panels[id]?.buffer.size == run.setup.panel_buffer
        :readout => run.is_blind(id)
        :crash => run.panels[id] is none
        :left_out => false
      }
    }
    :routed(frames, id) => for frame in frames.without(FrameSet()) { @routed.add((id, frame)) }
    :picture_stored(id, picture) => {
      expect @routed.has((id, picture.frame))
      @check_picture(run, picture)
    }
    :recalled(_, _, :silent | :stuck) => expect not run.is_trouble_free()
    else => {}
  }
}

fn Audit.check_picture(edit self, run: RunView, picture: Picture) {
  frame = picture.frame
  expect frame < run.instrument.exposed and not @pictures.has(frame)
  @pictures[frame] = picture
  expect picture.tiles.size == run.setup.panels
  expect picture.is_complete() == not picture.tiles.has(:missing)
  for id, tile in picture.tiles {
    if tile == :missing and not @lost.has((id, frame)) {
      expect @waits.ever_left_out.has(id)
      @unawaited.add((id, frame))
    }

    expect tile == :filled(Piece { frame, panel: id, pixels: true_pixels(frame, id) })
      or tile == :missing
  }
}

fn Audit.check_space(edit self, run: RunView) {
  for id, slot in run.assemblers {
    node = slot else continue
    expect node.pictures.size
      <= node.reserved.size * run.setup.group
      <= run.setup.assemblers.sizes[id]
    for group, _ in node.reserved { @reservations.add((Node.assembler(id), Int(group))) }
  }
}

// Looks once at each packet that's sent. A piece may go only where space has been reserved for it.
fn Audit.check_new_packets(edit self, run: RunView) {
  if run.network.packet_count == @packets_seen { return }
  for packet in run.network.in_flight() {
    if packet.number < @packets_seen { continue }
    @arrivals.note_packet(packet, run.setup.faults)
    @waits.check_packet(packet)
    if packet.message is :piece(piece) {
      expect @reservations.has((packet.to, piece.frame / run.setup.group))
    }
  }

  @packets_seen = run.network.packet_count
}

fn Audit.check_buffers(self, run: RunView) {
  for frame in 0..run.instrument.exposed {
    if @pictures.has(frame) { continue }
    for id, slot in run.panels {
      expect (slot is some(node) and node.buffer.has(frame)) or @lost.has((id, frame))
    }
  }
}

// Words rising numbers as "frames 0-2, 5", without the program's help.
fn worded(frames: [Int]) -> Text {
  var text = if frames.size == 1 { "frame " } else { "frames " }
  for at, frame in frames {
    if at == 0 {
      text.add("{frame}")
    } else if frames[at - 1] != frame - 1 {
      text.add(", {frame}")
    } else if frames.get(at + 1) != frame + 1 {
      text.add("-{frame}")
    }
  }

  text
}

fn counted(frames: [Int]) -> Text {
  if frames.is_empty() { "0" } else { "{frames.size} ({worded(frames)})" }
}

fn exposed_frames(run: RunView) -> List<Int> {
  List.filled_by(run.instrument.exposed, frame => frame)
}

fn Audit.picture_lines(self, run: RunView) -> List<Text> {
  frames = exposed_frames(run)
  complete = frames.filter(frame => @pictures.get(frame)?.tiles.has(:missing) == false)
  incomplete = frames.filter(frame => @pictures.get(frame)?.tiles.has(:missing) == true)
  ["Complete pictures: {counted(complete)}", "Incomplete pictures: {counted(incomplete)}"]
}

fn Audit.unfinished_lines(self, run: RunView) -> List<Text> {
  if @model.is_all_stored() { return [] }
  unfinished = exposed_frames(run).filter(frame => not @pictures.has(frame))
  var lines: List<Text> = ["Unfinished pictures: {counted(unfinished)}"]
  for id in 0..run.setup.panels {
    // This doesn't look in the buffer. A piece that's neither stored nor lost has to be listed.
    held = unfinished.filter(frame => not @lost.has((id, frame)))
    if not held.is_empty() { lines.push("  panel{id} still holds {worded(held)}") }
  }

  lines + ["Exposures not taken: {@model.exposures.size - run.instrument.exposed}"]
}

fn Audit.cause(self, id: Int, frame: Int) -> Loss? {
  if @unawaited.has((id, frame)) { Loss.left_out } else { @lost.get((id, frame)) }
}

fn Audit.missing_lines(self, run: RunView) -> List<Text> {
  var lines = List<Text>(), total = 0
  for id in 0..run.setup.panels {
    lacking =
      exposed_frames(run).filter(frame => @pictures.get(frame)?.tiles[id] is not some(:filled(_)))
    for loss in Loss.all {
      frames = lacking.filter(frame => @cause(id, frame) == loss)
      total += frames.size
      if not frames.is_empty() { lines.push("  panel{id}, {loss.reason}: {worded(frames)}") }
    }
  }

  ["Missing pieces: {total}"] + lines
}

fn Audit.retake_lines(self, run: RunView) -> List<Text> {
  if run.setup.retakes == 0 { return [] }
  retakes = @model.retakes()
  expect retakes.size == max(run.instrument.exposed - run.setup.frames, 0)
  var lines: List<Text> = ["Retakes: {retakes.size}"]
  for round in 1..=@model.rounds {
    taken = retakes.filter(each => each.round == round)
    if taken.is_empty() { continue }
    (originals, frames) = (taken.map(each => each.original), taken.map(each => each.frame))
    lines.push("  round {round}: {worded(originals)} as {worded(frames)}")
  }

  recovered = retakes.filter(each => each.is_complete == true).map(each => each.original).sorted()
  lines + ["Recovered: {counted(recovered)}", "Still lacking: {counted(@model.lacking())}"]
}

// If the run ended now, its summary would account for every picture, piece, pause and retake.
fn Audit.check_summary(self, run: RunView, ending: Ending) {
  expected = @picture_lines(run) + @unfinished_lines(run) + @missing_lines(run)
  expect @summary.lines(ending)[1..] == expected + @pauses.lines() + @retake_lines(run)
}
