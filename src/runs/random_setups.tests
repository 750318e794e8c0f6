// Makes the setups of the random runs, each from a seed.
import random
import ../fault { Fault, Trouble }
import ../picture { PanelId }
import ../protocol { Node }
import ../setup { Buffers, Setup }
import ./run_helpers { end_time }

// Faults

fn random_node(edit rng: random.Rng, panels: Int, assemblers: Int) -> Node {
  match rng.below(8) {
    0 => :instrument
    1 => :storage
    2 => :manager
    3 | 4 => :panel(rng.below(panels))
    else => :assembler(rng.below(assemblers))
  }
}

// Every fault ends, except that assemblers other than the last one may fail for good.
fn random_fault(edit rng: random.Rng, panels: Int, assemblers: Int) -> Fault {
  node = random_node(edit rng, panels, assemblers)
  peer = random_node(edit rng, panels, assemblers)
  trouble: Trouble = match (rng.below(4), node) {
    (0, :manager | :panel(_) | :assembler(_)) | (1, :manager) => :crash(node)
    (1, :panel(id)) => :blind(id)
    (1, :assembler(id)) => :stall(id)
    (2, _) => :cut(node, peer)
    else => :cut(node, none)
  }

  from = rng.below(80) * 5ms
  is_permanent = node is :assembler(id) and id < assemblers - 1 and rng.chance(0.5)
  Fault { trouble, from, until: if is_permanent { none } else { from + rng.between(1, 400) * 1ms } }
}

// Keeps an assembler from storing anything, while it still answers the manager.
pub fn random_block(edit rng: random.Rng, id: Size, until: Duration?) -> Fault {
  node = Node.assembler(id)
  troubles: List<Trouble> = [:stall(id), :cut(:storage, node), :cut(:panel(0), node)]
  Fault { trouble: troubles[rng.below(3)], from: rng.below(300) * 1ms, until }
}

// Keeps the manager from hearing a panel.
pub fn random_silence(edit rng: random.Rng, id: PanelId) -> Trouble {
  node = Node.panel(id)
  troubles: List<Trouble> = [:crash(node), :cut(node, none), :cut(:manager, node)]
  troubles[rng.below(3)]
}

// Whole setups

pub fn random_setup(seed: Int) -> Setup {
  var rng = random.new(seed)
  (panels, assemblers, group) = (rng.between(1, 4), rng.between(1, 4), rng.between(1, 6))
  heartbeat = [5ms, 20ms, 20ms, 100ms, 700ms][rng.below(5)]
  pause_at = [1, 100, rng.between(1, 100), rng.between(1, 100)][rng.below(4)]
  Setup {
    seed,
    panels,
    group,
    frames: rng.below(40),
    rate: F64(rng.between(40, 300)),
    panel_buffer: rng.between(1, 16),
    assemblers: Buffers {
      sizes: List.filled_by(assemblers, _ => Size(rng.between(group, group * 3))),
    },
    assembly_rate: F64(rng.between(20, 200)),
    lookahead: rng.below(4),
    pause_lag: rng.below(30) * 1ms,
    pause_at,
    resume_at: [0, pause_at - 1, rng.below(pause_at)][rng.below(3)],
    heartbeat,
    timeout: heartbeat + [1us, heartbeat, heartbeat * 4, 500ms][rng.below(4)],
    delay: rng.below([5, 5, 50, 250][rng.below(4)]) * 1ms,
    jitter: [0ms, 2ms, 30ms, 150ms][rng.below(4)],
    loss: [0.0, 0.0, 10.0, 40.0][rng.below(4)],
    duplicates: [0.0, 30.0][rng.below(2)],
    faults: List.filled_by(rng.below(7), _ => random_fault(edit rng, panels, assemblers)),
    give_up: 10m,
    retakes: rng.below(4),
  }
}

// A random run with no faults and no lost messages.
pub fn trouble_free_setup(seed: Int) -> Setup {
  Setup { ..random_setup(seed), faults: [], loss: 0.0 }
}

// A random run whose faults never end, and that's soon given up if they stop it.
pub fn endless_faults_setup(seed: Int) -> Setup {
  setup = random_setup(seed)
  faults = setup.faults.map(fault => Fault { ..fault, until: none })
  Setup { ..setup, faults, give_up: 200ms }
}

// A random run with no lost messages and the shortest --give-up. Every assembler gets stuck, and
// only the last one may recover.
pub fn blocked_setup(seed: Int, recovers: Bool) -> Setup {
  var setup = Setup { ..random_setup(seed), loss: 0.0, give_up: 1us }, rng = random.new(seed)
  setup.assemblers.sizes.grow_by(rng.below(5), Size(setup.group))
  count = setup.assemblers.sizes.size
  end = 300ms + setup.heartbeat * rng.below(200)
  for id in 0..count {
    until: Duration? = if recovers and id == count - 1 { end } else { none }
    setup.faults.push(random_block(edit rng, id, until))
  }

  setup
}

// Trouble to add to a setup

// Adds up to six crashes of the manager, often so close together that messages outlive several.
pub fn with_restarts(take setup: Setup, after: Duration = 0s) -> Setup {
  var rng = random.new(setup.seed), time = after
  trip = setup.heartbeat + setup.delay + setup.jitter
  for _ in 0..rng.between(1, 6) {
    from = time + trip * rng.below([10, 40, 100][rng.below(3)]) / 10
    time = from + [1us, 1ms, trip, trip * 5][rng.below(4)]
    setup.faults.push(Fault { trouble: :crash(:manager), from, until: time })
  }

  setup
}

fn random_wait(edit rng: random.Rng) -> Duration {
  [1us, 30ms, 150ms, 3s][rng.below(4)] * rng.between(1, 3)
}

// Kills panels for good, all but one, often while the manager is still waiting for the last.
pub fn with_deaths(take setup: Setup) -> Setup {
  var rng = random.new(setup.seed), time = 0s
  (wait, survivor) = (random_wait(edit rng), rng.below(setup.panels))
  setup.panel_wait = wait
  for id in 0..setup.panels {
    if id == survivor { continue }
    time += (wait + setup.timeout) * rng.below(15) / 10
    setup.faults.push(Fault { trouble: random_silence(edit rng, id), from: time })
  }

  setup
}

// Adds outages of panels that end, some before the wait is over and some after.
pub fn with_outages(take setup: Setup) -> Setup {
  var rng = random.new(setup.seed)
  wait = random_wait(edit rng)
  setup.panel_wait = wait
  for _ in 0..rng.between(1, 4) {
    id = rng.below(setup.panels)
    from = (wait + setup.timeout) * rng.below(30) / 10
    until = from + (wait + setup.timeout) * rng.between(5, 30) / 10
    setup.faults.push(Fault { trouble: random_silence(edit rng, id), from, until })
  }

  setup
}

// Retakes

// Spoils a run's first frames, and allows retakes.
pub fn with_retakes(take setup: Setup) -> Setup {
  var rng = random.new(setup.seed)
  setup.retakes = rng.between(1, 3)
  setup.faults.push(Fault { trouble: :blind(0), from: 0s, until: rng.between(30, 200) * 1ms })
  setup
}

// A little before the first round is due.
pub fn eve_of_retakes(setup: Setup) -> Duration {
  max(end_time(Setup { ..setup, retakes: 0 }) - setup.heartbeat, 0s)
}

// A random run with more faults and restarts from just before its first round of retakes.
pub fn troubled_retakes(seed: Int) -> Setup {
  var setup = with_retakes(random_setup(seed)), rng = random.new(seed)
  eve = eve_of_retakes(setup)
  for _ in 0..rng.below(7) {
    late = random_fault(edit rng, setup.panels, setup.assemblers.sizes.size)
    setup.faults.push(Fault {
      ..late,
      from: eve + late.from,
      until: late.until.map(end => eve + end),
    })
  }

  with_restarts(setup, eve)
}
