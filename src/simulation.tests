import ./fault { Fault }
import ./frame_set { FrameSet }
import ./setup { Buffers }

fn events_of(setup: Setup) -> List<Event> {
  var simulation = Simulation(setup), events = List<Event>()
  while not simulation.is_over() { events.append(simulation.step()) }
  events
}

fn complete_frames(events: [Event]) -> Text {
  var frames = FrameSet()
  for event in events {
    if event is :stored(_, stored) and stored.is_complete() { frames.add(stored.frame) }
  }

  "{frames}"
}

test "a quiet run completes every frame, including those of a short last group" {
  expect complete_frames(events_of(Setup { frames: 43 })) == "0-42"
}

test "one panel and one assembler with room for one frame are enough" {
  setup = Setup {
    frames: 10,
    panels: 1,
    group: 1,
    lookahead: 0,
    assemblers: Buffers { sizes: [1] },
  }

  expect complete_frames(events_of(setup)) == "0-9"
}

test "a bad network loses no piece" {
  setup = Setup { frames: 30, loss: 30.0, duplicates: 30.0, jitter: 40ms, seed: each(0..5) }
  expect complete_frames(events_of(setup)) == "0-29"
}

test "a run ends even if no message arrives" {
  expect events_of(Setup { frames: 5, loss: 100.0, give_up: 1s }) == [:pause_requested(:silent(0))]
}

test "pauses let slow assemblers keep up without losing a piece" {
  events = events_of(Setup { assembly_rate: 10.0 })
  expect events.any(event => event is :paused(_))
  expect complete_frames(events) == "0-99"
}

fn with_faults(texts: [Str], base: Setup = Setup {}) -> Setup {
  Setup { ..base, faults: texts.map(text => Fault.read(text) else panic("not a fault")) }
}

test "no piece is lost to an outage that ends" {
  outage =
    each("crash:assembler1", "crash:manager", "cut:storage", "stall:assembler0", "cut:panel2")
  expect complete_frames(events_of(with_faults(["{outage}@100ms..300ms"]))) == "0-99"
}

test "nothing is stored by an assembler that's down, stalled or cut off from a panel" {
  outage = each("crash:assembler0@0s", "stall:assembler0@0s", "cut:panel3/assembler0@0s")
  setup = with_faults([outage], Setup { assemblers: Buffers { sizes: [16] }, give_up: 1s })
  expect not events_of(setup).any(event => event is :stored(_, _))
}

test "a failed readout spoils only its own frame" {
  expect complete_frames(events_of(with_faults(["blind:panel2@50ms..60ms"]))) == "0-3, 5-99"
}

test "a panel stays down until the last of two overlapping crashes ends" {
  setup = with_faults(["crash:panel0@0s..35ms", "crash:panel0@20ms..55ms"])
  expect complete_frames(events_of(setup)) == "5-99"
}

test "a run isn't given up during a fault that will end" {
  setup = with_faults(["cut:storage@0s..2s"], Setup { give_up: 500ms })
  expect complete_frames(events_of(setup)) == "0-99"
}

test "a restarted manager ends the pause that it had asked for" {
  events = events_of(with_faults(["cut:storage@0s..1s", "crash:manager@500ms..600ms"]))
  expect events.count(event => event is :resumed(_)) == 1
  expect complete_frames(events) == "0-99"
}

test "no piece is lost when an assembler fails for good" {
  outage = each("crash:", "cut:", "stall:", "cut:panel0/", "cut:storage/", "cut:manager/")
  base = Setup { assemblers: Buffers { sizes: each([16, 16, 16], [8, 8]) } }
  setup = with_faults(["{outage}assembler1@{each(0ms, 130ms)}"], base)
  expect complete_frames(events_of(setup)) == "0-99"
}

test "an assembler isn't blamed when it's a panel, storage or the manager that's cut off" {
  events = events_of(with_faults(["cut:{each("panel0", "storage", "manager")}@130ms..1s"]))
  expect not events.any(event => event is :recalled(_, _, _))
}

test "a group finds the one assembler that works among many that are stuck" {
  stalls = List.filled_by(15, id => Fault { trouble: :stall(id), from: 0s })
  setup = Setup { frames: 8, assemblers: Buffers { sizes: List.filled(16, 8) }, faults: stalls }
  expect complete_frames(events_of(setup)) == "0-7"
}

test "an assembler that was stuck is used again as soon as it's the only one left" {
  base = Setup { assemblers: Buffers { sizes: [16, 16] }, give_up: 500ms }
  setup = with_faults(["stall:assembler0@0s..400ms", "crash:assembler1@500ms"], base)
  expect complete_frames(events_of(setup)) == "0-99"
}
