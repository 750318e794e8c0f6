// Whole runs with random setups. Those on giving up are in give_up.tests.
import random
import ../audit/audit { audit_run }
import ../fault { Fault }
import ../picture { Piece }
import ../retake_model { RetakeModel }
import ../setup { Buffers, Setup }
import ../simulation { Simulation, view_of }
import ./random_setups {
  endless_faults_setup, eve_of_retakes, random_block, random_setup, random_silence,
  trouble_free_setup, troubled_retakes, with_deaths, with_outages, with_restarts, with_retakes,
}
import ./run_helpers { events_of }

// Runs that are audited at every step

test "the rules hold with no faults, and no assembler is blamed, whatever the timing" (seed: Int) {
  set_time_limit(120s)
  setup = trouble_free_setup(seed)
  expect audit_run(setup).model.is_finished()
}

test "the rules hold at every step of a run with random faults" (seed: Int) {
  set_time_limit(120s)
  setup = random_setup(seed)
  expect audit_run(setup).model.is_finished()
}

test "the rules hold at every step of a run whose faults never end" (seed: Int) {
  set_time_limit(120s)
  _ = audit_run(endless_faults_setup(seed))
}

test "the rules hold at every step, however often the manager restarts" (seed: Int) {
  set_time_limit(120s)
  setup = with_restarts(random_setup(seed))
  expect audit_run(setup).model.is_finished()
}

test "the rules hold at every step when faults and restarts fall on the retakes" (seed: Int) {
  set_time_limit(120s)
  expect audit_run(troubled_retakes(seed)).model.is_finished()
}

test "the rules hold at every step as panels are left out and heard again" (seed: Int) {
  set_time_limit(120s)
  expect audit_run(with_restarts(with_outages(random_setup(seed)))).model.is_finished()
}

test "the rules hold at every step as panels die, and each planned frame is stored" (seed: Int) {
  set_time_limit(120s)
  setup = with_deaths(with_restarts(Setup { ..random_setup(seed), retakes: 0 }))
  expect audit_run(setup).model.is_finished()
}

test "the rules hold at every step with dead panels, retakes and endless faults" (seed: Int) {
  set_time_limit(120s)
  _ = audit_run(with_deaths(endless_faults_setup(seed)))
}

// Options that change nothing until they come into play

test "with nothing wrong, the timeout makes no difference to a run" (seed: Int) {
  set_time_limit(120s)
  setup = trouble_free_setup(seed)
  expect events_of(setup) == events_of(Setup { ..setup, timeout: 1h })
}

test "retakes change nothing until the first round is due" (seed: Int) {
  set_time_limit(120s)
  setup = with_restarts(with_retakes(random_setup(seed)))
  var plain = Simulation(Setup { ..setup, retakes: 0 }), run = Simulation(setup)
  while not plain.is_over() {
    expect not run.is_over()
    expect run.step() == plain.step() and run.now == plain.now
  }
}

test "--panel-wait changes nothing until the manager goes on without a panel" (seed: Int) {
  set_time_limit(120s)
  setup = with_restarts(with_outages(random_setup(seed)))
  var plain = Simulation(Setup { ..setup, panel_wait: none }), run = Simulation(setup)
  while not plain.is_over() {
    events = run.step()
    if events.any(event => event is :left_out(_)) { return }
    expect events == plain.step() and run.now == plain.now
  }
}

// Judging the assemblers and the panels

test "a healthy assembler is never blamed, whatever goes wrong with the others" (seed: Int) {
  set_time_limit(120s)
  var setup = trouble_free_setup(seed), rng = random.new(seed)
  count = setup.assemblers.sizes.size
  healthy = rng.below(count)
  for id in 0..count {
    if id == healthy { continue }
    var failure = random_block(edit rng, id, none)
    if rng.chance(0.25) { failure.trouble = :crash(:assembler(id)) }
    setup.faults.push(failure)
  }

  expect not events_of(setup)
    .any(event => event is :recalled(_, id, :silent | :stuck) and id == healthy)
}

test "no assembler is blamed for a panel that's left out or heard again" (seed: Int) {
  set_time_limit(120s)
  setup = with_outages(trouble_free_setup(seed))
  expect not events_of(setup).any(event => event is :recalled(_, _, _))
}

test "however long an outage was, every assembler soon stores frames again" (seed: Int) {
  set_time_limit(120s)
  var rng = random.new(seed)
  (count, end) = (rng.between(2, 4), rng.between(300, 40_000) * 1ms)
  var run = Simulation(Setup {
    seed,
    frames: 10_000,
    panels: 1,
    assemblers: Buffers { sizes: List.filled(count, 8) },
    faults: List.filled_by(count, id => random_block(edit rng, id, end)),
  })

  var working = Set<Size>()
  while working.size < count {
    for event in run.step() {
      if event is :picture_stored(id, _) and run.now > end { working.add(id) }
    }

    expect run.now < end + 5s  // Among four assemblers, the usual rest is nearly 4s.
  }
}

test "however long it was stuck, the one assembler that recovers waits a turn of each" (seed: Int) {
  set_time_limit(120s)
  var rng = random.new(seed)
  (count, end) = (rng.between(2, 4), rng.between(300, 200_000) * 1ms)
  lucky = rng.below(count)
  var run = Simulation(Setup {
    seed,
    frames: 1000,
    panels: 1,
    assemblers: Buffers { sizes: List.filled_by(count, _ => Size(rng.between(8, 24))) },
    faults: List.filled_by(count, id => {
      random_block(edit rng, id, if id == lucky { end } else { none })
    }),
  })

  // A turn is about 3.7s at most, so among three assemblers this is under 10s.
  while not (run.step().any(event => event is :picture_stored(_, _)) and run.now > end) {
    expect not run.is_over() and run.now < end + 3.7s * (count - 1) + 1s
  }
}

test "an outage of every panel, however long, drops none that's back within the wait" (seed: Int) {
  set_time_limit(120s)
  var setup = trouble_free_setup(seed), rng = random.new(seed)
  (spread, from) = (setup.timeout * rng.between(1, 3), rng.below(20) * 5ms)

  // A panel that's cut off may never have been heard, while a crashed one is for --delay longer.
  lead = from + setup.delay + setup.policy().timeout
  wait = lead + spread + (setup.heartbeat + setup.jitter) * 2
  end = from + wait * rng.between(10, 30) / 10
  setup.panel_wait = wait
  for id in 0..setup.panels {
    until = end + spread * rng.below(11) / 10
    setup.faults.push(Fault { trouble: random_silence(edit rng, id), from, until })
  }

  expect not events_of(setup).any(event => event is :left_out(_))
}

// Restarts of the manager

fn expect_groups_to_stay(setup: Setup) {
  var run = Simulation(setup), model = RetakeModel(setup)
  var holders = Map<Piece, Int>()  // the assembler that each piece has reached
  while not run.is_over() {
    for event in run.step() {
      expect event is not :recalled(_, _, _)
      model.check_event(event)
    }

    view = view_of(run)
    for id, slot in view.assemblers {
      for _, held in (slot else panic("no assembler crashes")).pictures {
        for tile in held.tiles {
          if tile is :filled(piece) { expect holders.get_or_insert(piece, id) == id }
        }
      }
    }

    holders.retain((piece, _) => not view.storage.stored.has(piece.frame))
    for piece, id in holders {
      expect view.assemblers[id]?.pictures.get(piece.frame)?.tiles[piece.panel] == :filled(piece)
    }
  }

  expect model.is_finished()
}

test "with nothing else wrong, restarts move no group and discard no piece" (seed: Int) {
  set_time_limit(120s)
  expect_groups_to_stay(with_restarts(trouble_free_setup(seed)))
}

test "restarts around a round of retakes move no group and discard no piece" (seed: Int) {
  set_time_limit(120s)
  setup = with_retakes(Setup { ..trouble_free_setup(seed), give_up: 1us })
  expect_groups_to_stay(with_restarts(setup, eve_of_retakes(setup)))
}
