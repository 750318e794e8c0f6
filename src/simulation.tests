// Examples of whole runs. The random ones are in runs/.
import ./audit/audit { audit_run }
import ./fault { Fault }
import ./runs/run_helpers { complete_frames, events_of, finishes, with_faults }
import ./setup { Buffers }

// What the audits in audit/ may read of a run.
pub data RunView {
  now: Duration,
  setup: read Setup,
  network: read Network,
  instrument: read Instrument,
  storage: read Storage,
  manager: read Manager?,
  panels: [Panel?],
  assemblers: [Assembler?],
}

pub fn view_of(run: Simulation) -> RunView {
  RunView {
    now: run.now,
    setup: run.setup,
    network: run.network,
    instrument: run.instrument,
    storage: run.storage,
    manager: run.manager,
    panels: run.panels,
    assemblers: run.assemblers,
  }
}

pub fn RunView.is_trouble_free(self) -> Bool { @setup.faults.is_empty() and @setup.loss == 0.0 }

pub fn RunView.is_blind(self, id: PanelId) -> Bool {
  @setup.faults.any(fault => fault.trouble == :blind(id) and fault.is_active(@now))
}

pub fn true_pixels(frame: Frame, id: PanelId) -> u64 { diffraction(frame, id) }

// Runs with no faults

test "a quiet run completes every frame, including those of a short last group" {
  expect complete_frames(events_of(Setup { frames: 43 })) == "0-42"
}

test "one panel and one assembler with room for one frame are enough" {
  setup = Setup {
    frames: 10,
    panels: 1,
    group: 1,
    lookahead: 0,
    assemblers: Buffers { sizes: [1] },
  }

  expect complete_frames(events_of(setup)) == "0-9"
}

test "a bad network loses no piece" {
  setup = Setup { frames: 30, loss: 30.0, duplicates: 30.0, jitter: 40ms, seed: each(0..5) }
  expect complete_frames(events_of(setup)) == "0-29"
}

test "pauses let slow assemblers keep up without losing a piece" {
  events = events_of(Setup { assembly_rate: 10.0 })
  expect events.any(event => event is :paused(_))
  expect complete_frames(events) == "0-99"
}

// Each kind of fault

test "no piece is lost to an outage that ends" {
  outage =
    each("crash:assembler1", "crash:manager", "cut:storage", "stall:assembler0", "cut:panel2")
  expect complete_frames(events_of(with_faults(["{outage}@100ms..300ms"]))) == "0-99"
}

test "nothing is stored by an assembler that's down, stalled or cut off from a panel" {
  outage = each("crash:assembler0@0s", "stall:assembler0@0s", "cut:panel3/assembler0@0s")
  setup = with_faults([outage], Setup { assemblers: Buffers { sizes: [16] }, give_up: 1s })
  expect not events_of(setup).any(event => event is :picture_stored(_, _))
}

test "a failed readout spoils only its own frame" {
  expect complete_frames(events_of(with_faults(["blind:panel2@50ms..60ms"]))) == "0-3, 5-99"
}

test "a panel stays down until the last of two overlapping crashes ends" {
  setup = with_faults(["crash:panel0@0s..35ms", "crash:panel0@20ms..55ms"])
  expect complete_frames(events_of(setup)) == "5-99"
}

// Judging the assemblers

test "no piece is lost when an assembler fails for good" {
  outage = each("crash:", "cut:", "stall:", "cut:panel0/", "cut:storage/", "cut:manager/")
  base = Setup { assemblers: Buffers { sizes: each([16, 16, 16], [8, 8]) } }
  setup = with_faults(["{outage}assembler1@{each(0ms, 130ms)}"], base)
  expect complete_frames(events_of(setup)) == "0-99"
}

test "an assembler isn't blamed when it's a panel, storage or the manager that's cut off" {
  events = events_of(with_faults(["cut:{each("panel0", "storage", "manager")}@130ms..1s"]))
  expect not events.any(event => event is :recalled(_, _, _))
}

test "an assembler isn't blamed for the time that it spent on a group that was displaced" {
  base = Setup {
    frames: 40,
    group: 2,
    panel_buffer: 1000,
    assemblers: Buffers { sizes: [2, 2] },
    delay: 100ms,
    jitter: 0s,
  }

  events = events_of(with_faults(["stall:assembler0@0s"], base))
  expect events.any(event => event is :recalled(_, 1, :displaced))
  expect not events.any(event => event is :recalled(_, 1, :stuck))
}

test "a group finds the one assembler that works among many that are stuck" {
  stalls = List.filled_by(15, id => Fault { trouble: :stall(id), from: 0s })
  setup = Setup { frames: 8, assemblers: Buffers { sizes: List.filled(16, 8) }, faults: stalls }
  expect complete_frames(events_of(setup)) == "0-7"
}

test "an assembler that was stuck is used again as soon as it's the only one left" {
  base = Setup { assemblers: Buffers { sizes: [16, 16] }, give_up: 500ms }
  setup = with_faults(["stall:assembler0@0s..400ms", "crash:assembler1@500ms"], base)
  expect complete_frames(events_of(setup)) == "0-99"
}

test "assemblers that were all stuck for a long time keep up again once they work" {
  stalls = List.filled_by(3, id => Fault { trouble: :stall(id), from: 0s, until: 30s })
  var run = Simulation(Setup { frames: 1000, faults: stalls })
  while not run.is_over() {
    if run.step().any(event => event is :pause_requested(_)) { expect run.now < 35s }
  }

  expect run.storage.stored.count() == 1000
}

// Timeouts on a slow or lossy network

test "jitter that's longer than the timeout gets no assembler blamed" {
  setup = Setup { frames: 8, heartbeat: 5ms, timeout: 15ms, delay: 200ms, jitter: 40ms }
  events = events_of(setup)
  expect not events.any(event => event is :recalled(_, _, _))
  expect complete_frames(events) == "0-7"
}

test "a delay that's longer than the timeout causes no pause, and leaves no assembler out" {
  assemblers = Buffers { sizes: [64, 64, 64] }
  events = events_of(Setup { frames: 24, panel_buffer: 1000, assemblers, delay: 150ms })
  expect not events.any(event => event is :pause_requested(_))
  for id in 0..3 {
    expect events.count(event => event is :routed(_, to) and to == id) == 1
  }
}

// Here a single lost heartbeat looks like silence, and a grant takes 80 heartbeats to arrive.
const hasty = Setup {
  frames: 4,
  heartbeat: 5ms,
  timeout: 6ms,
  delay: 200ms,
  jitter: 0s,
  loss: 30.0,
}

test "lost heartbeats don't keep a group moving for ever" {
  expect complete_frames(events_of(Setup { ..hasty, panels: 1 })) == "0-3"
}

test "lost heartbeats don't keep the instrument paused for ever" {
  assemblers = Buffers { sizes: [8] }
  setup = Setup {
    ..hasty,
    rate: 10.0,
    panels: 40,
    assemblers,
    delay: 1ms,
    loss: 50.0,
    pause_lag: 0s,
    give_up: 1s,
  }

  expect complete_frames(events_of(setup)) == "0-3"
}

test "storage's lost heartbeats don't excuse a stalled assembler for ever" {
  setup = with_faults(["stall:assembler0@0s"], Setup { ..hasty, panels: 1 })
  expect complete_frames(events_of(setup)) == "0-3"
}

test "assemblers that lost messages have slowed are given time to finish a picture" {
  assemblers = Buffers { sizes: [8, 8] }
  setup = Setup { frames: 1, panels: 12, assemblers, loss: 95.0, give_up: 300s, seed: each(1..5) }
  expect complete_frames(events_of(Setup { ..setup, timeout: 21ms })) == "0"
}

// Restarts of the manager

test "a restarted manager ends the pause that it had asked for" {
  events = events_of(with_faults(["cut:storage@0s..1s", "crash:manager@500ms..600ms"]))
  expect events.count(event => event is :resumed(_)) == 1
  expect complete_frames(events) == "0-99"
}

// Jitter is far longer than the delay here, so one message can be slower than a whole roll call.
test "an overtaken confirmation doesn't make a restarted manager displace a kept group" {
  set_time_limit(120s)
  var setup = Setup {
    frames: 12,
    rate: 1000.0,
    group: 1,
    panels: 1,
    assemblers: Buffers { sizes: [1, 1] },
    assembly_rate: 1000.0,
    lookahead: 3,
    heartbeat: 100ms,
    timeout: 1s,
    delay: 0s,
    jitter: 150ms,
    faults: [Fault { trouble: :crash(:manager), from: 399_998us, until: 399_999us }],
  }

  for seed in 0..2000 {
    setup.seed = seed
    expect not events_of(setup).any(event => event is :recalled(_, _, _))
  }
}

// Silent panels

test "a dead panel doesn't excuse a stalled assembler for ever" {
  expect finishes(with_faults(["crash:panel1@0s", "stall:assembler0@0s"], Setup { panel_wait: 1s }))
}

// The last picture is stored at 1s, by when panel0 has been down for 600ms.
test "a panel that's down holds a round back, even if the manager has only just restarted" {
  base = Setup { frames: 2, retakes: 1, assembly_rate: 2.0, pause_lag: 1h, seed: each(0..10) }
  var faults: List<Str> = ["blind:panel1@0s..50ms", "crash:panel0@400ms..2s"]
  if each(false, true) { faults.push("crash:manager@900ms..1010ms") }
  expect complete_frames(events_of(with_faults(faults, base))) == "2-3"
}

test "no retake is wasted on a dead panel, even by a restarted manager that can't hear storage" {
  var faults: List<Str> = ["crash:panel1@0s"]
  if each(false, true) {
    faults.append(["crash:manager@1s..1.1s", "cut:manager/storage@1s..2s"])
  }

  base = Setup { frames: 20, retakes: 1, panel_wait: 200ms, give_up: 2s }
  audit = audit_run(with_faults(faults, base))
  expect audit.pictures.size == 20 and audit.model.retaken == 0
}
