import ./helpers { whole_picture, without_panel_1 }

fn summary_of(events: [Event], ending: Ending) -> Text {
  var summary = Summary()
  for second, event in events { summary.record(second * 1s, event) }
  summary.lines(ending).join("\n")
}

test line {
  1500us, :routed(FrameSet.of([4, 5]), 1)    => "  0.001500s  frames 4-5 routed to assembler1"
  2s, :lost(1, 4, :overflow)                 => "  2.000000s  frame 4 lost by panel1: buffer overflow"
  3s, :picture_stored(0, whole_picture(5))   => "  3.000000s  frame 5 complete, stored by assembler0"
  4s, :picture_stored(0, without_panel_1(4)) => "  4.000000s  frame 4 incomplete, stored by assembler0 without panel1"
}

test "the summary accounts for every frame, even if the run was stuck" {
  events: List<Event> = [
    :picture_stored(0, whole_picture(0)),
    :lost(1, 1, :overflow),
    :lost(1, 2, :overflow),
    :picture_stored(0, without_panel_1(1)),
  ]
  ending = Ending { at: 1s, planned: 5, wanted: 5, exposed: 3, held: [[1, 2], []] }
  expect summary_of(events, ending) == """
    Run ended at 1.000000s.
    Complete pictures: 1 (frame 0)
    Incomplete pictures: 1 (frame 1)
    Unfinished pictures: 1 (frame 2)
      panel0 still holds frame 2
    Exposures not taken: 2
    Missing pieces: 2
      panel1, buffer overflow: frames 1-2
    Pauses requested: 0
    """
}

test "a piece that's stored isn't missing, whether its panel crashed before or after" {
  events: List<Event> = [
    :picture_stored(0, whole_picture(0)),
    :lost(1, 0, :crash),
    :lost(1, 1, :crash),
    :picture_stored(0, whole_picture(1)),
  ]
  ending = Ending { at: 1s, planned: 2, wanted: 2, exposed: 2, held: [] }
  expect summary_of(events, ending).contains("Missing pieces: 0")
}

test "a piece that its picture was stored without is missing, though its panel never lost it" {
  events: List<Event> = [
    :lost(1, 1, :overflow),
    :picture_stored(0, without_panel_1(0)),
    :picture_stored(0, without_panel_1(1)),
    :lost(1, 0, :crash),
  ]
  ending = Ending { at: 1s, planned: 2, wanted: 2, exposed: 2, held: [] }
  expect summary_of(events, ending).contains("""
    Missing pieces: 2
      panel1, buffer overflow: frame 1
      panel1, not waited for: frame 0
    """)
}

test "a pause lasts from its first request until the instrument is asked to run" {
  pause = Event.pause_requested(:filling(1, 24))
  events: List<Event> = [:run_requested, pause, pause, :run_requested, :run_requested, pause]
  ending = Ending { at: 9s, planned: 0, wanted: 0, exposed: 0, held: [] }
  expect summary_of(events, ending).ends_with("""
    Pauses requested: 2
      1.000000s to 3.000000s: panel1 holds 24 pieces
      5.000000s to the end: panel1 holds 24 pieces
    """)
}

test "a round that's cut short shows what was exposed, and an unfinished retake recovers nothing" {
  var events = List<Event>()
  for frame in 0..3 { events.push(:picture_stored(0, without_panel_1(frame))) }
  for frame in 3..6 {
    events.push(:retaken(Retake { round: 1, frame, original: frame - 3 }))
    events.push(
      :picture_stored(0, if frame == 4 { whole_picture(frame) } else { without_panel_1(frame) })
    )
  }

  events.push(:retaken(Retake { round: 2, frame: 6, original: 0 }))
  ending = Ending { at: 1s, planned: 3, wanted: 8, exposed: 7, held: [[6]], allows_retakes: true }
  expect summary_of(events, ending).ends_with("""
    Unfinished pictures: 1 (frame 6)
      panel0 still holds frame 6
    Exposures not taken: 1
    Missing pieces: 5
      panel1, not waited for: frames 0-3, 5
    Pauses requested: 0
    Retakes: 4
      round 1: frames 0-2 as frames 3-5
      round 2: frame 0 as frame 6
    Recovered: 1 (frame 1)
    Still lacking: 2 (frames 0, 2)
    """)
}

test "frames that are unfinished or were never exposed are lacking, however many there are" {
  planned = 1_000_000_000_000
  ending = Ending { at: 1s, planned, wanted: planned, exposed: 3, held: [], allows_retakes: true }
  expect summary_of([:picture_stored(0, whole_picture(1))], ending)
    .ends_with("Still lacking: 999999999999 (frames 0, 2-999999999999)")
}
