// Rare cases that long random searches found. Each setup is written out, so that it doesn't depend
// on random_setups.tests, and each test ends by checking that its run still meets its case.
import ../audit/audit { audit_run }
import ../protocol { Node, Ticket }
import ../setup { Buffers, Setup }
import ../simulation { Simulation, view_of }
import ./run_helpers { with_faults }

// When a request with this ticket is first sent and not lost.
fn first_carried(setup: Setup, ticket: Ticket) -> Duration {
  var run = Simulation(setup)
  while not run.is_over() {
    _ = run.step()
    for packet in view_of(run).network.in_flight() {
      :reserve(requests) = packet.message else continue
      if requests.groups.values().has(ticket) { return run.now }
    }
  }

  panic("every such request was lost")
}

test "a group may leave a silent assembler that speaks before a lost request is sent again" {
  base = Setup {
    seed: 244,
    frames: 26,
    rate: 185.0,
    group: 5,
    panels: 3,
    panel_buffer: 12,
    assemblers: Buffers { sizes: [12, 13] },
    assembly_rate: 166.0,
    lookahead: 1,
    pause_at: 100,
    resume_at: 0,
    pause_lag: 24ms,
    heartbeat: 5ms,
    timeout: 5001us,
    delay: 4ms,
    jitter: 2ms,
    loss: 40.0,
    duplicates: 30.0,
    give_up: 10m,
  }

  faults: List<Str> = [
    "cut:storage@240ms..474ms",
    "crash:manager@35.2ms..35.201ms",
    "crash:manager@46.201ms..47.201ms",
    "crash:manager@107.701ms..118.701ms",
    "crash:manager@202.301ms..257.301ms",
  ]
  setup = with_faults(faults, base)
  audit = audit_run(setup)
  expect audit.model.is_finished()
  expect audit.groups.departures.any(departure => {
    node = Node.assembler(departure.assembler)
    not departure.is_replaced and departure.moves.all(move => {
      audit.arrivals.has_any_between(node, move.at, first_carried(setup, move.ticket))
    })
  })
}

test "a group may leave an assembler whose only recent advert had been overtaken" {
  base = Setup {
    seed: 5046,
    frames: 21,
    retakes: 2,
    rate: 171.0,
    group: 2,
    panels: 2,
    panel_buffer: 14,
    assemblers: Buffers { sizes: [2, 6, 6] },
    assembly_rate: 140.0,
    lookahead: 2,
    pause_at: 61,
    resume_at: 59,
    pause_lag: 6ms,
    heartbeat: 20ms,
    timeout: 40ms,
    delay: 2ms,
    jitter: 30ms,
    duplicates: 30.0,
    give_up: 10m,
  }

  faults: List<Str> = [
    "cut:storage@380ms..416ms",
    "cut:assembler2@75ms..112ms",
    "cut:assembler0/instrument@115ms",
    "cut:storage@225ms..608ms",
    "cut:storage@150ms..451ms",
    "cut:instrument@165ms..365ms",
    "crash:manager@62.4ms..63.4ms",
    "crash:manager@375.4ms..635.4ms",
    "crash:manager@739.4ms..999.4ms",
  ]
  audit = audit_run(with_faults(faults, base))
  expect audit.model.is_finished()
  expect audit.groups.departures.any(departure => {
    node = Node.assembler(departure.assembler)
    not departure.is_replaced and departure.moves.all(move => {
      audit.arrivals.has_any_between(node, move.at - base.policy().timeout, move.at)
    })
  })
}

test "a short group's new reservation wins, though a restarted manager first kept its old one" {
  base = Setup {
    seed: 155,
    frames: 9,
    retakes: 2,
    rate: 230.0,
    group: 4,
    panels: 3,
    panel_buffer: 9,
    assemblers: Buffers { sizes: [10, 6] },
    assembly_rate: 179.0,
    lookahead: 1,
    pause_at: 100,
    resume_at: 99,
    pause_lag: 12ms,
    heartbeat: 700ms,
    timeout: 1.2s,
    delay: 21ms,
    jitter: 150ms,
    loss: 40.0,
    give_up: 10m,
  }

  faults: List<Str> = [
    "cut:storage@225ms..355ms",
    "cut:instrument@175ms..260ms",
    "stall:assembler1@30ms..288ms",
    "blind:panel1@360ms..637ms",
    "blind:panel0@0s..93ms",
    "cut:manager@9.686389s..9.869389s",
    "cut:storage/assembler1@9.586389s..9.940389s",
    "cut:manager/panel2@9.781389s..10.046389s",
    "cut:panel2/assembler0@9.526389s..9.693389s",
    "crash:manager@11.638889s..15.993889s",
    "crash:manager@20.871489s..20.872489s",
    "crash:manager@21.482189s..22.353189s",
    "crash:manager@25.053289s..29.408289s",
  ]
  audit = audit_run(with_faults(faults, base))
  expect audit.model.is_finished()

  // The old reservation counts as unfinished only if a manager has kept it for the retakes.
  expect audit.groups.departures.any(each => each.is_replaced and each.moves.is_empty())
}
