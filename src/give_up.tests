// Whole runs that have to be given up, and ones that mustn't be.
import random
import ./audit/audit { audit_run }
import ./fault { Fault }
import ./protocol { Outbox, Stamp, Status }
import ./runs/random_setups {
  blocked_setup, random_silence, trouble_free_setup, with_deaths, with_restarts,
}
import ./runs/run_helpers { complete_frames, end_time, events_of, finishes, with_faults }
import ./setup { Buffers }
import ./simulation { Simulation }

// Runs that are given up

test "a run ends even if no message arrives" {
  expect events_of(Setup { frames: 5, loss: 100.0, give_up: 1s }) == [:pause_requested(:silent(0))]
}

test "a run ends even though the manager would try stuck assemblers for ever" (seed: Int) {
  set_time_limit(120s)
  var run = Simulation(blocked_setup(seed, recovers: false))
  while not run.is_over() {
    _ = run.step()
    expect run.now < 10m
  }
}

test "a run that's stuck is given up just --panel-wait later" {
  faults: List<Str> = each(
    ["cut:storage@50ms"],
    ["crash:manager@50ms"],
    ["crash:panel0@50ms", "crash:panel1@50ms"],
    ["crash:panel0@50ms", "cut:storage@50ms", "cut:instrument@0s"],
  )
  setup = with_faults(faults, Setup { panels: 2, jitter: 0s, give_up: 1s })
  expect end_time(Setup { ..setup, panel_wait: 2s }) == end_time(setup) + 2s
}

test "a run that's given up accounts for every panel's pieces" {
  faults: List<Str> = [
    "blind:panel1@150ms..180ms",
    "crash:panel2@200ms..250ms",
    "cut:instrument@0s",
    each("cut:storage@100ms", "crash:manager@100ms", "crash:panel3@100ms", "cut:panel0@100ms"),
  ]
  expect 0 < audit_run(with_faults(faults, Setup { give_up: 200ms })).pictures.size < 100
}

test "a run that's given up during a round accounts for its retakes" {
  outage = each("cut:storage", "crash:manager", "crash:panel3", "cut:instrument")
  base = Setup { frames: 20, retakes: 2, give_up: 200ms }
  setup = with_faults(["blind:panel1@50ms", "{outage}@{each(350ms, 400ms)}"], base)
  model = audit_run(setup).model
  expect model.retaken > 0 and not model.is_all_stored()
}

// The allowances for faults, turns and the time to act

test "a run isn't given up during a fault that will end" {
  setup = with_faults(["cut:storage@0s..2s"], Setup { give_up: 500ms })
  expect complete_frames(events_of(setup)) == "0-99"
}

test "a run isn't given up before the manager has had time to act" {
  setup = with_faults(["crash:assembler0@50ms"], Setup { timeout: 2s, give_up: 500ms })
  expect complete_frames(events_of(setup)) == "0-99"
}

test "a run isn't given up before the one assembler that works has had its turn" {
  stalls: List<Str> = ["stall:assembler0@0s", "stall:assembler1@0s", "stall:assembler2@0s"]
  base = Setup { frames: 8, assemblers: Buffers { sizes: [8, 8, 8, 8] }, timeout: 20s }
  expect complete_frames(events_of(with_faults(stalls, base))) == "0-7"
}

test "an assembler that recovered too late in its turn gets another before the run is given up" {
  var faults = List.filled_by(4, id => Fault { trouble: :stall(id), from: 0s })
  faults[3].until = 310ms  // All four are found stuck at 320ms.
  assemblers = Buffers { sizes: [8, 8, 8, 8] }
  setup = Setup { frames: 32, rate: 100_000.0, assembly_rate: 10.0, assemblers, faults }
  expect complete_frames(events_of(Setup { ..setup, give_up: 1us })) == "0-31"
}

test "a run isn't given up because the manager heard late of the last stored frame" {
  base = Setup { frames: 8, delay: 300ms, jitter: 0s, give_up: 1us }
  expect complete_frames(events_of(with_faults(["stall:assembler0@1.55s"], base))) == "0-7"
}

test "a run isn't given up while a restarted manager waits for a slow roll call" {
  base = Setup { frames: 8, delay: 300ms, jitter: 0s, give_up: 1us }
  setup = with_faults(["stall:assembler0@0s", "crash:manager@1s..2s"], base)
  expect complete_frames(events_of(setup)) == "0-7"
}

test "a run isn't given up while the manager waits out a timeout that it has doubled" {
  faults: List<Str> = ["stall:assembler0@0s", "cut:panel0@0s..3s", "cut:panel0@3.1s..9s"]
  setup = with_faults(faults, Setup { frames: 1, timeout: 2s, give_up: 100ms })
  expect complete_frames(events_of(setup)) == "0"
}

test "a run that can finish isn't given up, however short --give-up is" (seed: Int) {
  set_time_limit(120s)
  setup = blocked_setup(seed, recovers: true)
  expect finishes(setup)
}

test "a run that can finish isn't given up, however often the manager restarts" (seed: Int) {
  set_time_limit(120s)
  setup = with_restarts(blocked_setup(seed, recovers: true))
  expect finishes(setup)
}

// The allowances for --panel-wait

// Nothing is exposed or stored until the last of the three waits is over.
test "a run isn't given up when each panel dies during the wait for the one before" {
  faults: List<Str> = ["crash:panel1@0s", "crash:panel2@1900ms", "crash:panel3@3800ms"]
  base = Setup { frames: 3, rate: 5.0, panel_wait: 2s, give_up: 100ms }
  expect finishes(with_faults(faults, base))
}

test "a run isn't given up while the manager waits out a panel, even one that only seems dead" {
  options = Setup { panels: 2, panel_wait: 1s, give_up: 1s }
  status = Status { stamp: Stamp {}, exposed: 0, held: 0 }
  var node = Manager(options.layout(), options.policy(), 0s), out = Outbox {}
  node.receive(:status(0, status), 1h, edit out)
  expect not Watchdog(options).gives_up(node, 1h)
  node.receive(:status(1, status), 1h, edit out)
  expect Watchdog(options).gives_up(node, 1h)
}

test "lost statuses that put off the wait for a dead panel don't get the run given up" {
  base = Setup { frames: 8, panels: 2, timeout: 21ms, panel_wait: 1s, give_up: 100ms }
  (loss, seed) = each((30.0, 279), (50.0, 215))
  expect finishes(with_faults(["crash:panel1@100ms"], Setup { ..base, loss, seed }))
}

test "dead panels keep no planned frame from being stored, however short --give-up is" (seed: Int) {
  set_time_limit(120s)
  setup = Setup { ..trouble_free_setup(seed), retakes: 0, give_up: 1us }
  expect finishes(with_deaths(setup))
}

test "a run with dead panels isn't given up for restarts or stuck assemblers either" (seed: Int) {
  set_time_limit(120s)
  setup = with_restarts(blocked_setup(seed, recovers: true))
  expect finishes(with_deaths(Setup { ..setup, retakes: 0 }))
}

// Here one lost status looks like silence, so the waits often start afresh, and outlast --give-up.
test "dead panels keep no planned frame from being stored on a lossy network" (seed: Int) {
  set_time_limit(120s)
  var rng = random.new(seed)
  for _ in 0..50 {
    faults = List.filled_by(rng.between(1, 3), id => {
      Fault { trouble: random_silence(edit rng, id), from: rng.below(40) * 1ms }
    })

    expect finishes(Setup {
      seed: rng.below(1_000_000),
      frames: 4,
      panels: faults.size + 1,
      assemblers: Buffers { sizes: [8] },
      timeout: rng.between(21, 39) * 1ms,
      panel_wait: rng.between(1000, 5000) * 1ms,
      loss: F64(rng.between(2, 20)),
      faults,
      give_up: 100ms,
    })
  }
}
