import ./frame_set { FrameSet }
import ./setup { Buffers }

fn events_of(setup: Setup) -> List<Event> {
  var simulation = Simulation(setup), events = List<Event>()
  while not simulation.is_over() { events.append(simulation.step()) }
  events
}

fn complete_frames(events: [Event]) -> Text {
  var frames = FrameSet()
  for event in events {
    if event is :stored(_, stored) and stored.is_complete() { frames.add(stored.frame) }
  }

  "{frames}"
}

test "a quiet run completes every frame, including those of a short last group" {
  expect complete_frames(events_of(Setup { frames: 43 })) == "0-42"
}

test "one panel and one assembler with room for one frame are enough" {
  setup = Setup {
    frames: 10,
    panels: 1,
    group: 1,
    lookahead: 0,
    assemblers: Buffers { sizes: [1] },
  }

  expect complete_frames(events_of(setup)) == "0-9"
}

test "a bad network loses no piece" {
  setup = Setup { frames: 30, loss: 30.0, duplicates: 30.0, jitter: 40ms, seed: each(0..5) }
  expect complete_frames(events_of(setup)) == "0-29"
}

test "a run ends even if no message arrives" {
  expect events_of(Setup { frames: 5, loss: 100.0, give_up: 1s }).is_empty()
}

test "pauses let slow assemblers keep up without losing a piece" {
  events = events_of(Setup { assembly_rate: 10.0 })
  expect events.any(event => event is :paused(_))
  expect complete_frames(events) == "0-99"
}
