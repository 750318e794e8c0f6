// Runs the nodes on a simulated clock. They share nothing, and only see what's delivered to them.
import splitmix
import ./assembler { Assembler }
import ./fault { Trouble }
import ./frame_set { Frame }
import ./give_up { Watchdog }
import ./instrument { Instrument }
import ./manager { Manager }
import ./network { Network, Packet }
import ./panel { Panel }
import ./picture { PanelId }
import ./protocol { AssemblerId, Event, Node, Outbox }
import ./run_log { Ending }
import ./setup { Setup, time_for }
import ./storage { Storage }

// The things that happen at a steady rate.
type Timer = heartbeat | pulse | assembly

pub type Simulation {
  setup: Setup,
  pub readonly now: Duration = 0s,
  ticks: [Int; 3] = [0; 3],      // how many times each Timer has fired
  fault_times: Deque<Duration>,  // when faults have yet to begin or end, in order
  watchdog: Watchdog,
  network: Network,
  instrument: Instrument,
  storage: Storage,
  // A node is none while it isn't running.
  manager: Manager? = none,
  panels: List<Panel?>,
  assemblers: List<Assembler?>,
  events: List<Event> = [],  // those of the current step
}

pub fn Simulation.new(setup: Setup) -> Simulation {
  var fault_times =
    setup.faults.map(fault => fault.from) + setup.faults.filter_map(fault => fault.until)
  fault_times.sort()
  fault_times.dedup()

  var simulation = Simulation {
    setup,
    fault_times: Deque.of(fault_times),
    watchdog: Watchdog(setup),
    network: Network(setup.quality(), setup.seed),
    instrument: Instrument(setup.frames, setup.pause_lag),
    storage: Storage(setup.layout()),
    panels: List.filled(setup.panels, none),
    assemblers: List.filled(setup.assemblers.sizes.size, none),
  }

  simulation.start(:manager)
  for id in 0..setup.panels { simulation.start(:panel(id)) }
  for id in 0..setup.assemblers.sizes.size { simulation.start(:assembler(id)) }
  simulation
}

fn Simulation.start(edit self, node: Node) {
  layout = @setup.layout()
  match node {
    :manager => @manager = Manager(layout, @setup.policy(), @now)
    :panel(id) => @panels[id] = Panel(id, layout, @setup.panel_buffer, @instrument.exposed, @now)
    :assembler(id) => @assemblers[id] = Assembler(id, layout, @setup.assemblers.sizes[id], @now)
    :instrument | :storage => panic("the instrument and storage are always running")
  }
}

// A crashed panel can't say what it has lost, so the simulation logs that for it.
fn Simulation.stop(edit self, node: Node) {
  claim if node is :panel(id) and (old @panels)[id] is some(crashed) {
    every frame, _ in crashed.buffer { @events.has(:lost(id, frame, :crash)) }
  }

  match node {
    :manager => @manager = none
    :panel(id) => if @panels[id].take() is some(crashed) {
      for frame in crashed.buffer.keys().sorted() { @events.push(:lost(id, frame, :crash)) }
    }
    :assembler(id) => @assemblers[id] = none
    :instrument | :storage => panic("the instrument and storage are always running")
  }
}

fn Simulation.suffers(self, trouble: Trouble) -> Bool {
  @setup.faults.any(fault => fault.trouble == trouble and fault.is_active(@now))
}

fn Simulation.is_cut(self, a: Node, b: Node) -> Bool {
  @setup.faults.any(fault => fault.is_active(@now) and fault.separates(a, b))
}

fn Simulation.apply_faults(edit self) {
  for fault in copy @setup.faults {
    if fault.from == @now {
      @events.push(:fault_began(fault.trouble))
      if fault.trouble is :crash(node) { @stop(node) }
    } else if fault.until == @now {
      @events.push(:fault_ended(fault.trouble))
      if fault.trouble is :crash(node) and not @suffers(fault.trouble) { @start(node) }
    }
  }
}

pub fn Simulation.is_over(self) -> Bool {
  @storage.has_whole_round() or @watchdog.gives_up(@manager, @now)
}

pub fn Simulation.ending(self) -> Ending {
  claim result.wanted == @storage.round.end and result.exposed == @instrument.exposed

  // The summary is told of every piece that any panel holds.
  claim result.planned == @setup.frames and result.held.size == @panels.size
  claim every id, slot in @panels {
    if slot is some(running) {
      every frame, _ in running.buffer { result.held[id].has(frame) }
    }
  }

  held = @panels.map(slot => slot?.buffer.keys() else [])
  Ending {
    at: @now,
    planned: @setup.frames,
    wanted: @storage.round.end,
    exposed: @instrument.exposed,
    held,
    allows_retakes: @setup.retakes > 0,
  }
}

// Moves the clock to the next thing that happens, and returns what the nodes logged.
pub fn Simulation.step(edit self) -> List<Event> {
  timer = Timer.all.min_by(each => @next_tick(each)) else panic("there are timers")
  tick = @next_tick(timer)
  arrival = @network.next_arrival()
  @now = min(tick, arrival else tick)
  if @fault_times.first() is some(time) and time <= @now {
    @now = time
    @fault_times.pop_front()
    @apply_faults()
  } else if arrival == @now {
    @deliver(@network.take_next() else panic("a packet is due"))
  } else {
    @fire(timer)
  }

  for event in @events { @watchdog.note_event(event, @now) }
  replace(edit @events, [])
}

fn Simulation.next_tick(self, timer: Timer) -> Duration {
  ticks = @ticks[Int(timer)]
  match timer {
    :heartbeat => @setup.heartbeat * ticks
    :pulse => time_for(ticks + 1, @setup.rate)
    :assembly => time_for(ticks + 1, @setup.assembly_rate)
  }
}

fn Simulation.fire(edit self, timer: Timer) {
  @ticks[Int(timer)] += 1
  match timer {
    :heartbeat => @heartbeat()
    :pulse => @pulse()
    :assembly => @assemble()
  }
}

fn Simulation.assemble(edit self) {
  for id in 0..@assemblers.size {
    if @suffers(:stall(id)) { continue }
    @dispatch(
      :assembler(id),
      act(edit @assemblers[id], (node, edit out) => node.assemble(edit out)),
    )
  }
}

fn Simulation.heartbeat(edit self) {
  var from_storage = Outbox {}
  @storage.heartbeat(edit from_storage)
  @dispatch(:storage, from_storage)
  @dispatch(:manager, act(edit @manager, (node, edit out) => node.heartbeat(@now, edit out)))
  for id in 0..@panels.size {
    @dispatch(:panel(id), act(edit @panels[id], (node, edit out) => node.heartbeat(edit out)))
  }

  for id in 0..@assemblers.size {
    @dispatch(
      :assembler(id),
      act(edit @assemblers[id], (node, edit out) => node.heartbeat(edit out)),
    )
  }
}

fn Simulation.pulse(edit self) {
  var out = Outbox {}
  exposure = @instrument.pulse(@now, edit out)
  @dispatch(:instrument, out)
  if exposure is some(frame) { @expose(frame) }
}

fn Simulation.expose(edit self, frame: Frame) {
  @watchdog.note_progress(@now)
  for id in 0..@panels.size {
    if @panels[id] is none { @events.push(:lost(id, frame, :crash)) }
    pixels: u64? = if @suffers(:blind(id)) { none } else { diffraction(frame, id) }
    @dispatch(
      :panel(id),
      act(edit @panels[id], (node, edit out) => node.expose(frame, pixels, edit out)),
    )
  }
}

// What falls on a panel in one exposure.
fn diffraction(frame: Frame, id: PanelId) -> u64 {
  splitmix.mix(splitmix.mix(u64(frame)) ^ u64(id))
}

fn Simulation.deliver(edit self, packet: Packet) {
  if @is_cut(packet.from, packet.to) { return }
  message = packet.message
  var out = Outbox {}
  match packet.to {
    :instrument => @instrument.receive(message, @now)
    :storage => @storage.receive(message, edit out)
    :manager => if edit @manager is some(node) { node.receive(message, @now, edit out) }
    :panel(id) => if edit @panels[id] is some(node) { node.receive(message, edit out) }
    :assembler(id) => if edit @assemblers[id] is some(node) { node.receive(message, edit out) }
  }

  @dispatch(packet.to, out)
}

// Lets a node take a step if it's running, and returns what it did.
fn act<T>(edit slot: T?, action: fn(edit T, edit Outbox)) -> Outbox {
  var out = Outbox {}
  if edit slot is some(node) { action(edit node, edit out) }
  out
}

fn Simulation.dispatch(edit self, from: Node, take out: Outbox) {
  Outbox { envelopes, events } = take out
  @events.append(events)
  for envelope in take envelopes {
    if not @is_cut(from, envelope.to) { @network.send(from, envelope, @now) }
  }
}
