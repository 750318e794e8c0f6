// Runs the nodes on a simulated clock. They share nothing, and only see what's delivered to them.
import splitmix
import ./assembler { Assembler }
import ./frame_set { Frame }
import ./instrument { Instrument }
import ./manager { Manager }
import ./network { Network, Packet }
import ./panel { Panel }
import ./picture { PanelId }
import ./protocol { Event, Node, Outbox }
import ./run_log { Ending }
import ./setup { Setup, time_for }
import ./storage { Storage }

// The things that happen at a steady rate.
type Timer = heartbeat | pulse | assembly

pub type Simulation {
  setup: Setup,
  pub readonly now: Duration = 0s,
  ticks: [Int; 3] = [0; 3],  // how many times each Timer has fired
  progress_at: Duration = 0s,
  network: Network,
  instrument: Instrument,
  storage: Storage,
  // A node is none while it isn't running.
  manager: Manager? = none,
  panels: List<Panel?>,
  assemblers: List<Assembler?>,
  events: List<Event> = [],  // those of the current step
}

pub fn Simulation.new(setup: Setup) -> Simulation {
  var simulation = Simulation {
    setup,
    network: Network(setup.quality(), setup.seed),
    instrument: Instrument(setup.frames, setup.pause_lag),
    storage: Storage(setup.layout()),
    panels: List.filled(setup.panels, none),
    assemblers: List.filled(setup.assemblers.sizes.size, none),
  }

  simulation.start(:manager)
  for id in 0..setup.panels { simulation.start(:panel(id)) }
  for id in 0..setup.assemblers.sizes.size { simulation.start(:assembler(id)) }
  simulation
}

fn Simulation.start(edit self, node: Node) {
  layout = @setup.layout()
  match node {
    :manager => @manager = Manager(layout, @setup.policy(), @now)
    :panel(id) => @panels[id] = Panel(id, layout, @setup.panel_buffer, @instrument.exposed, @now)
    :assembler(id) => @assemblers[id] = Assembler(id, layout, @setup.assemblers.sizes[id], @now)
    :instrument | :storage => panic("the instrument and storage are always running")
  }
}

// A run is over when every frame is stored, or when it has been stuck for too long.
pub fn Simulation.is_over(self) -> Bool {
  usual_gap = time_for(1, @setup.rate) + time_for(1, @setup.assembly_rate)
  @storage.stored.first_absent(0) == @setup.frames
    or @now >= @progress_at + usual_gap + @setup.give_up
}

pub fn Simulation.ending(self) -> Ending {
  held = @panels.map(slot => slot?.buffer.keys() else [])
  Ending { at: @now, planned: @setup.frames, exposed: @instrument.exposed, held }
}

// Moves the clock to the next thing that happens, and returns what the nodes logged.
pub fn Simulation.step(edit self) -> List<Event> {
  timer = Timer.all.min_by(each => @due(each)) else panic("there are timers")
  if @network.next_arrival() is some(arrival) and arrival <= @due(timer) {
    @now = arrival
    @deliver(@network.take_next() else panic("a packet is due"))
  } else {
    @now = @due(timer)
    @fire(timer)
  }

  if @events.any(event => event is :stored(_, _)) { @progress_at = @now }
  replace(edit @events, [])
}

fn Simulation.due(self, timer: Timer) -> Duration {
  ticks = @ticks[Int(timer)]
  match timer {
    :heartbeat => @setup.heartbeat * ticks
    :pulse => time_for(ticks + 1, @setup.rate)
    :assembly => time_for(ticks + 1, @setup.assembly_rate)
  }
}

fn Simulation.fire(edit self, timer: Timer) {
  @ticks[Int(timer)] += 1
  match timer {
    :heartbeat => @heartbeat()
    :pulse => @pulse()
    :assembly => for id in 0..@assemblers.size {
      @dispatch(
        :assembler(id),
        act(edit @assemblers[id], (node, edit out) => node.assemble(edit out)),
      )
    }
  }
}

fn Simulation.heartbeat(edit self) {
  var from_storage = Outbox {}
  @storage.heartbeat(edit from_storage)
  @dispatch(:storage, from_storage)
  @dispatch(:manager, act(edit @manager, (node, edit out) => node.heartbeat(edit out)))
  for id in 0..@panels.size {
    @dispatch(:panel(id), act(edit @panels[id], (node, edit out) => node.heartbeat(edit out)))
  }

  for id in 0..@assemblers.size {
    @dispatch(
      :assembler(id),
      act(edit @assemblers[id], (node, edit out) => node.heartbeat(edit out)),
    )
  }
}

fn Simulation.pulse(edit self) {
  var out = Outbox {}
  exposure = @instrument.pulse(@now, edit out)
  @dispatch(:instrument, out)
  if exposure is some(frame) { @expose(frame) }
}

fn Simulation.expose(edit self, frame: Frame) {
  @progress_at = @now
  for id in 0..@panels.size {
    pixels = diffraction(frame, id)
    @dispatch(
      :panel(id),
      act(edit @panels[id], (node, edit out) => node.expose(frame, pixels, edit out)),
    )
  }
}

// What falls on a panel in one exposure.
fn diffraction(frame: Frame, id: PanelId) -> u64 {
  splitmix.mix(splitmix.mix(u64(frame)) ^ u64(id))
}

fn Simulation.deliver(edit self, packet: Packet) {
  message = packet.message
  var out = Outbox {}
  match packet.to {
    :instrument => @instrument.receive(message, @now)
    :storage => @storage.receive(message, edit out)
    :manager => if edit @manager is some(node) { node.receive(message, @now, edit out) }
    :panel(id) => if edit @panels[id] is some(node) { node.receive(message, edit out) }
    :assembler(id) => if edit @assemblers[id] is some(node) { node.receive(message, edit out) }
  }

  @dispatch(packet.to, out)
}

// Lets a node take a step if it's running, and returns what it did.
fn act<T>(edit slot: T?, action: fn(edit T, edit Outbox)) -> Outbox {
  var out = Outbox {}
  if edit slot is some(node) { action(edit node, edit out) }
  out
}

fn Simulation.dispatch(edit self, from: Node, take out: Outbox) {
  Outbox { envelopes, events } = take out
  @events.append(events)
  for envelope in take envelopes { @network.send(from, envelope, @now) }
}
