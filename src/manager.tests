import random
import ./helpers { confirmation, first_round, sent_to, small_layout }
import ./protocol { Event }

const policy = Policy {
  lookahead: 3,
  pause_at: 6,
  resume_at: 2,
  delay: 0s,
  jitter: 0s,
  timeout: 100ms,
  patience: 250ms,
}

const restart = 1s

// A manager, and all that it has done. The tests play the other nodes.
data Bench {
  manager: Manager,
  now: Duration = 0s,
  stamp: Stamp = Stamp {},
  out: Outbox = Outbox {},
}

// There are two assemblers, and a group is four frames. The manager first hears an advert for each
// of `spaces`, and then hears from storage if `stored` is given.
fn Bench.new(
  frames: Size = small_layout.frames,
  panels: Count = small_layout.panels,
  panel_wait: Duration? = none,
  started: Duration = 0s,
  delay: Duration = 0s,
  spaces: [Size] = [],
  stored: List<Frame>? = none,
) -> Bench {
  layout = Layout { ..small_layout, frames, panels }
  manager = Manager(layout, Policy { ..policy, panel_wait, delay }, started)
  var bench = Bench { manager, now: started }
  for id, space in spaces {
    bench.hear(:advert(id, Advert { stamp: bench.stamp.next(), space, reserved: Map() }))
  }

  if stored is some(confirmed) { bench.hear(confirmation(confirmed)) }
  bench
}

// Playing the other nodes

fn Bench.hear(edit self, message: Message) { @manager.receive(message, @now, edit @out) }

fn Bench.heartbeat(edit self) { @manager.heartbeat(@now, edit @out) }

// The assembler reserves all that it was last asked to.
fn Bench.grant(edit self, id: AssemblerId, space: Size) {
  @hear(:advert(id, Advert { stamp: @stamp.next(), space, reserved: @requests(id) }))
}

// The assembler answers the roll call. It has these groups, each with its ticket's count.
fn Bench.answer(edit self, id: AssemblerId, space: Size, groups: [(Int, Int)]) {
  reserved = Map.of(groups, ((group, count)) => (Group(group), Stamp { count }))
  @hear(:advert(id, Advert { stamp: @stamp.next(), space, reserved, manager_started: restart }))
}

fn Bench.report(edit self, id: PanelId, held: Size, exposed: Size = 8) {
  @hear(:status(id, Status { stamp: @stamp.next(), exposed, held }))
}

// Lets time pass, in which storage and the panels are heard.
fn Bench.wait(edit self, time: Duration) {
  @now += time
  @hear(confirmation([]))
  for id in 0..2 { @report(id, 0) }
}

// A heartbeat at this time, when it has kept hearing panel0.
fn Bench.beat_with_panel_0(edit self, now: Duration, exposed: Size = 3) {
  while @now < now {
    @now = min(@now + policy.timeout, now)
    @report(0, 0, exposed)
  }

  @heartbeat()
}

// Storage has all of six planned frames, whose last two make a short group. Frames 1, 2 and 4 are
// to be retaken as frames 6 to 8.
fn round_due() -> Message {
  :stored(Frozen.of(FrameSet.of([0, 1, 2, 3, 4, 5])), first_round(6, [1, 2, 4]))
}

// Reading what the manager did

fn Bench.requests(self, id: AssemblerId) -> Map<Group, Ticket> {
  if sent_to(@out, :assembler(id)).last() is some(:reserve(requests)) {
    requests.groups
  } else {
    Map()
  }
}

fn Bench.asked(self, id: AssemblerId) -> List<Int> {
  @requests(id).map((group, _) => Int(group)).sorted()
}

fn Bench.has_sent_requests(self, id: AssemblerId) -> Bool {
  sent_to(@out, :assembler(id)).any(message => message is :reserve(_))
}

// The panels that each assembler was last told to leave out.
fn Bench.told(self) -> List<List<PanelId>> {
  List.filled_by(2, id => match sent_to(@out, :assembler(id)).last() {
    some(:reserve(requests)) => requests.left_out.keys()
    some(:roll_call(_, left_out)) => left_out.keys()
    else => panic("it was told nothing")
  })
}

// Each group that the panels were last told of, with its assembler.
fn Bench.routes(self) -> List<(Int, Int)> {
  messages = sent_to(@out, :panel(0))
  some(:routes(routes)) = messages.last() else return []
  routes.groups.map((group, placement) => (Int(group), Int(placement.assembler))).sorted()
}

// The command that has gone with each request for that round.
fn Bench.round_requests(self) -> List<Command?> {
  var commands = List<Command?>()
  for message in sent_to(@out, :instrument) {
    if message is :orders(orders) and orders.round.number == 1 { commands.push(orders.command) }
  }

  commands
}

// What it logs as it waits out panel1.
const going_on: List<Event> = [:pause_requested(:silent(1)), :left_out(1), :run_requested]

// Placing and routing

test "groups are shared out as far as the lookahead" {
  bench = Bench(spaces: [40, 40], stored: [])
  expect bench.asked(0) == [0, 2] and bench.asked(1) == [1, 3]
}

test "a full assembler gets no more until it has finished a group" {
  var bench = Bench(spaces: [7, 8], stored: [])
  expect bench.asked(0) == [1] and bench.asked(1) == [0, 2]
  bench.hear(confirmation([4, 5, 6]))
  expect bench.asked(0) == [1]
  bench.hear(confirmation([4, 5, 6, 7]))
  expect bench.asked(0) == [3]
}

test "a group is routed only once its space is granted" {
  var bench = Bench(spaces: [4, 4], stored: [])
  bench.heartbeat()
  expect bench.routes().is_empty()
  bench.grant(1, 4)
  expect bench.routes() == [(1, 1)]
  expect bench.out.events == [:routed(FrameSet.of([4, 5, 6, 7]), 1)]
}

test "a route is dropped if its assembler has lost the reservation" {
  var bench = Bench(spaces: [4, 4], stored: [])
  bench.grant(1, 4)
  bench.hear(:advert(1, Advert { stamp: Stamp { started: 1s }, space: 4, reserved: Map() }))
  bench.grant(1, 4)  // This was sent before the restart, and arrives late.
  expect bench.routes().is_empty()
}

test "a manager that starts late skips the groups that are stored" {
  bench = Bench(spaces: [4, 4], stored: [0, 1, 2, 3, 4])
  expect bench.asked(0) == [1] and bench.asked(1) == [2]
}

// Pacing the instrument

test "one full panel pauses the instrument, until every panel has drained" {
  var bench = Bench(spaces: [4, 4], stored: [])
  bench.report(0, 5)
  expect bench.out.events.is_empty()
  bench.report(1, 6)
  bench.report(1, 2)
  bench.report(0, 3)
  expect sent_to(bench.out, :instrument) is [:orders(pause)] and pause.command == :pause
  bench.report(0, 2)
  expect sent_to(bench.out, :instrument) is [_, :orders(run)] and run.command == :run
  expect bench.out.events == [:pause_requested(:filling(1, 6)), :run_requested]
}

test "a late status neither starts a pause nor ends one" {
  var bench = Bench(spaces: [4, 4], stored: [])
  (late, newer) = each((0, 6), (6, 0))
  overtaken = Status { stamp: bench.stamp.next(), exposed: 8, held: late }
  bench.report(0, 0)
  bench.report(1, newer)
  bench.out = Outbox {}
  bench.hear(:status(1, overtaken))
  bench.heartbeat()
  expect bench.out.events.is_empty()
}

// A status from one of two panels, before or after it has restarted.
data Report { panel: Size, has_restarted: Bool, count: Size, held: Size }
  where panel < 2, count < 8, held < 8

test "pauses follow each panel's newest status, in any order of arrival" (reports: List<Report>) {
  var bench = Bench(spaces: [4, 4], stored: []), command = Command.run, changes = 0
  for at, report in reports {
    stamp = Stamp { started: if report.has_restarted { 1s } else { 0s }, count: report.count }
    bench.hear(:status(report.panel, Status { stamp, exposed: 8, held: report.held }))

    newest = [0, 1].filter_map(
      panel => reports[..at + 1]
        .filter(heard => heard.panel == panel)
        .min_by(heard => (not heard.has_restarted, -heard.count))?.held
    )
    previous = command
    if newest.any(held => held >= 6) { command = :pause }
    if newest.count(held => held <= 2) == 2 { command = :run }
    if command != previous { changes += 1 }

    bench.heartbeat()
    expect sent_to(bench.out, :instrument).last() is some(:orders(sent)) and sent.command == command
    expect bench.out.events.size == changes
  }
}

test "a silent panel pauses the instrument" {
  var bench = Bench(spaces: [4, 4], stored: [])
  bench.report(0, 0)
  bench.now = 100ms
  bench.report(0, 0)
  expect bench.out.events.is_empty()
  bench.now = 101ms
  bench.heartbeat()
  expect bench.out.events == [:pause_requested(:silent(1))]
}

test "a silent panel that returns gets twice as long, until a frame is stored" {
  var bench = Bench(spaces: [4, 4], stored: [])
  bench.now = 1s
  for id in 0..2 { bench.report(id, 0) }
  bench.out = Outbox {}
  bench.now = 1200ms
  bench.heartbeat()
  expect bench.out.events.is_empty()

  if each(true, false) { bench.hear(confirmation([0])) } else { bench.now = 1201ms }
  bench.heartbeat()
  expect bench.out.events == [:pause_requested(:silent(0))]
}

// Judging the assemblers

test "patience grows with any node's timeout, until a frame is stored" {
  var bench = Bench(spaces: [4, 4], stored: [])
  bench.now = 1s
  if each(true, false) { bench.grant(0, 4) } else { bench.hear(confirmation([])) }
  expect bench.manager.longest_turn() == 450ms
  bench.hear(confirmation([0]))
  expect bench.manager.longest_turn() == 250ms
}

test "a stuck assembler gets twice as long the next time, until a frame is stored" {
  var bench = Bench(spaces: [4, 4], stored: [])
  for beat in 0..=6 {
    expect bench.manager.longest_turn() == 250ms
    bench.now = beat * 50ms
    bench.hear(confirmation([]))
    for id in 0..2 { bench.report(id, 0) }
    for id in 0..2 { bench.grant(id, 4) }
    bench.heartbeat()
  }

  expect bench.out.events.has(:recalled(FrameSet.of([0, 1, 2, 3]), 0, :stuck))
  expect bench.manager.longest_turn() == 500ms
  bench.hear(confirmation([0]))
  expect bench.manager.longest_turn() == 250ms
}

test "an assembler's time doubles four times at most, and four more after a frame is stored" {
  var bench = Bench(spaces: [4, 4], stored: []), stored = List<Frame>()
  for frame in 0..2 {
    var waits = List<Duration>()
    for _ in 0..1000 {
      bench.wait(50ms)
      for id in 0..2 { bench.grant(id, 4) }
      bench.heartbeat()
      waits.push_unique(bench.manager.longest_turn())
    }

    expect waits == [250ms, 500ms, 1s, 2s, 4s]
    stored.push(frame)
    bench.hear(confirmation(stored))
  }
}

test "a silent assembler's unfinished frames displace a newer group" {
  var bench = Bench(spaces: [4, 4], stored: [0])
  bench.now = 101ms
  bench.grant(1, 4)
  bench.heartbeat()
  expect bench.out.events.has(:recalled(FrameSet.of([1, 2, 3]), 0, :silent))
  expect bench.out.events.has(:recalled(FrameSet.of([4, 5, 6, 7]), 1, :displaced))
  expect bench.asked(0).is_empty() and bench.asked(1) == [0]
  expect bench.routes().is_empty()
}

test "a grant from before a recall doesn't answer a new request" {
  var bench = Bench(spaces: [4, 4], stored: [])
  first_requests = bench.requests(1)
  bench.now = 101ms
  bench.grant(0, 4)
  bench.heartbeat()
  bench.hear(:advert(1, Advert { stamp: bench.stamp.next(), space: 4, reserved: first_requests }))
  bench.heartbeat()
  expect bench.asked(1) == [1] and bench.routes() == [(0, 0)]
}

// Taking over after a restart

test "kept groups stay with a busy assembler, and count against its space" {
  var bench = Bench(started: restart, stored: [])
  bench.answer(0, 8, [(0, 1), (1, 2)])
  bench.answer(1, 4, [])
  expect bench.routes() == [(0, 0), (1, 0)]
  bench.heartbeat()
  expect bench.asked(0) == [0, 1] and bench.asked(1) == [2]
  expect bench.out.events
    == [:routed(FrameSet.of([0, 1, 2, 3]), 0), :routed(FrameSet.of([4, 5, 6, 7]), 0)]
}

test "the later of two reservations is the only one that's routed, whichever is heard first" {
  var bench = Bench(started: restart, stored: [])
  (later, first) = (each(0..2), each(0..2))
  for id in [first, 1 - first] {
    bench.answer(id, 4, [(0, if id == later { 2 } else { 1 })])
  }

  bench.heartbeat()
  expect bench.asked(later) == [0] and bench.asked(1 - later) == [1]
  expect bench.out.events == [:routed(FrameSet.of([0, 1, 2, 3]), later)]
}

test "a reservation for a group that's wholly stored is given up" {
  var bench = Bench(started: restart, stored: [0, 1, 2, 3, 4])
  bench.answer(0, 8, [(0, 1), (1, 2)])
  bench.answer(1, 4, [])
  bench.heartbeat()
  expect bench.asked(0) == [1, 3] and bench.asked(1) == [2]
  expect bench.out.events == [:routed(FrameSet.of([5, 6, 7]), 0)]
}

test "nothing is given up or placed on an advert from before the roll call" {
  var bench = Bench(started: restart, stored: [])
  for id in 0..2 { bench.grant(id, 4) }
  bench.heartbeat()
  for id in 0..2 {
    expect sent_to(bench.out, :assembler(id)) is [:roll_call(_, _)]
  }
}

test "an assembler that's heard late gives up only the groups that are placed elsewhere" {
  var bench = Bench(started: restart, stored: [])
  bench.wait(100ms)
  bench.answer(0, 4, [])
  bench.heartbeat()
  expect not bench.has_sent_requests(0)
  bench.wait(1ms)
  bench.heartbeat()
  expect bench.asked(0) == [0] and not bench.has_sent_requests(1)
  bench.answer(1, 8, [(0, 1), (2, 2)])
  expect bench.asked(1) == [1, 2] and bench.routes() == [(2, 1)]
}

test "the later reservation wins even if it's heard after the timeout" {
  var bench = Bench(started: restart, stored: [])
  bench.wait(101ms)
  bench.answer(0, 4, [(0, 1)])
  expect bench.routes() == [(0, 0)]
  bench.answer(1, 4, [(0, 2)])
  expect bench.routes() == [(0, 1)] and bench.asked(0) == [1]
}

test "a kept group makes way for an older one, and doesn't return with the next advert" {
  var bench = Bench(started: restart, stored: [])
  for _ in 0..2 {
    bench.answer(0, 4, [(1, 1)])
    bench.answer(1, 4, [(2, 2)])
  }

  bench.heartbeat()
  expect bench.out.events.count(event => event is :recalled(_, 1, :displaced)) == 1
  expect bench.asked(0) == [1] and bench.asked(1) == [0] and bench.routes() == [(1, 0)]
}

test "a kept group is taken back from an assembler that goes silent or stores nothing" {
  var bench = Bench(started: restart, stored: [])
  recall = each(Recall.silent, Recall.stuck)
  for beat in 0..=6 {
    if beat == 0 or recall == :stuck { bench.answer(0, 8, [(0, 1), (1, 2)]) }
    bench.answer(1, 16, [])
    bench.heartbeat()
    if beat < 6 { bench.wait(50ms) }
  }

  expect bench.out.events.has(:recalled(FrameSet.of([0, 1, 2, 3]), 0, recall))
  expect bench.asked(0).is_empty()
}

// Retakes

test "a round is asked for at once and at each heartbeat, and is logged once" {
  var bench = Bench(frames: 6)
  for message in [round_due(), confirmation([0]), round_due()] { bench.hear(message) }
  expect bench.round_requests() == [:run]
  bench.heartbeat()
  expect bench.round_requests() == [:run, :run]
  expect bench.out.events == [:retake_requested(FrameSet.of([1, 2, 4]))]
}

test "a short group that had finished is routed again once it has space for its retakes" {
  var bench = Bench(frames: 6)
  bench.hear(confirmation([0, 1, 2, 3]))
  for id in [0, 1, 0] { bench.grant(id, 4) }
  expect bench.routes() == [(1, 0)]
  bench.hear(round_due())
  bench.heartbeat()
  expect bench.asked(0) == [1] and bench.asked(1) == [2] and bench.routes().is_empty()
  bench.grant(0, 4)
  expect bench.out.events.last() == :routed(FrameSet.of([6, 7]), 0)
}

test "a full or silent panel puts a pause in a round's first request" {
  var bench = Bench(frames: 6)
  (held, now, reason) = each((6, 0s, PauseReason.filling(0, 6)), (0, 101ms, PauseReason.silent(0)))
  bench.report(0, held, exposed: 6)
  bench.now = now
  bench.heartbeat()
  expect bench.out.events.is_empty()
  bench.hear(round_due())
  expect bench.round_requests()[0] == :pause
  expect bench.out.events.last() == :pause_requested(reason)
}

test "after a restart, a round waits for each panel to be heard, and no longer" {
  var bench = Bench(frames: 6, started: restart)
  bench.hear(round_due())
  bench.report(0, 0, exposed: 6)
  bench.heartbeat()
  expect bench.round_requests().is_empty()
  held = each(2, 3, 6)
  bench.report(1, held, exposed: 6)
  expect (held, bench.round_requests()) is (2, [some(:run)]) | (3, [none]) | (6, [some(:pause)])
}

test "a restarted manager pauses a round that storage has yet to tell it of" {
  var bench = Bench(frames: 6, started: restart)
  bench.report(0, 6, exposed: 7)
  expect bench.out.events == [:pause_requested(:filling(0, 6))]
}

// Going on without a panel

test "it goes on without a panel that's unheard for longer than the wait, even if that was full" {
  var bench = Bench(frames: 6, panel_wait: 300ms)
  bench.now = 50ms
  bench.report(1, 6, exposed: 3)
  bench.beat_with_panel_0(350ms)
  expect bench.told() == [[], []]
  bench.beat_with_panel_0(350_001us)
  expect bench.told() == [[1], [1]]
  expect bench.out.events == [:pause_requested(:filling(1, 6)), :left_out(1), :run_requested]
}

test "however short the wait is, it only goes on without a panel that's silent" {
  var bench = Bench(frames: 6, panel_wait: 1us)
  bench.beat_with_panel_0(100ms)
  expect bench.out.events.is_empty()
  bench.now = 101ms
  for _ in 0..2 { bench.heartbeat() }
  expect bench.out.events == [:left_out(1)]
}

test "it doesn't go on without the last panel, until another has been heard for a whole wait" {
  var bench = Bench(frames: 6, panel_wait: 300ms)
  bench.beat_with_panel_0(301ms)
  bench.now = 1s
  bench.heartbeat()
  expect bench.out.events == going_on + [:pause_requested(:silent(0))]
  bench.out = Outbox {}
  for beat in 0..=3 {
    bench.now = 1s + beat * 100ms
    bench.report(1, 0, exposed: 3)
    bench.heartbeat()
  }

  expect bench.out.events == [:heard_again(1)]
  bench.now += 1us
  bench.heartbeat()
  expect bench.out.events == [:heard_again(1), :left_out(0), :run_requested]
}

test "a panel counts again at its next new status, and the assemblers are told at once" {
  var bench = Bench(frames: 6, panel_wait: 300ms)
  overtaken = Status { stamp: bench.stamp.next(), exposed: 0, held: 0 }
  bench.report(1, 0, exposed: 3)
  bench.beat_with_panel_0(301ms)
  bench.hear(:status(1, overtaken))
  expect bench.told() == [[1], [1]]
  bench.report(1, 6, exposed: 3)
  expect bench.told() == [[], []]
  expect bench.out.events == going_on + [:heard_again(1), :pause_requested(:filling(1, 6))]
}

test "a restarted manager counts the wait from its own start" {
  var bench = Bench(frames: 6, panel_wait: 2s, started: restart, delay: each(0s, 2s))
  bench.beat_with_panel_0(3s)
  expect bench.told() == [[], []]
  bench.beat_with_panel_0(3001ms)
  expect bench.out.events == going_on
}

test "a panel that's left out puts a pause in a round's first request" {
  var bench = Bench(frames: 6, panel_wait: 300ms)
  bench.beat_with_panel_0(301ms, exposed: 6)
  bench.hear(round_due())
  bench.beat_with_panel_0(1h, exposed: 6)
  expect bench.round_requests() == [:pause, :pause, :pause] and bench.told() == [[1], [1]]
}

test "a restarted manager ends no pause that may be holding a round back" {
  var bench = Bench(frames: 6, panel_wait: 300ms, started: restart)
  bench.beat_with_panel_0(2s, exposed: 6)
  expect bench.out.events == [:left_out(1)] and sent_to(bench.out, :instrument).is_empty()
  bench.hear(confirmation([]))
  bench.heartbeat()
  expect bench.out.events.last() == :run_requested
}

// A slow model of the wait for one panel. Its stopwatch, `waited`, is held at 0s for as long as
// every panel is silent.
data PanelWait {
  unheard: Duration = 0s,
  waited: Duration = 0s,
  timeout: Duration = policy.timeout,
  is_left_out: Bool = false,
}

fn PanelWait.is_silent(self) -> Bool { @unheard > @timeout }

test "only time in which some panel isn't silent counts toward going on without one" (seed: Int) {
  var rng = random.new(seed)
  (wait, started) = ([1us, 120ms, 300ms][rng.below(3)], [0s, restart][rng.below(2)])
  delay = [0s, 60ms, 1200ms][rng.below(3)]
  var bench = Bench(panels: 3, panel_wait: wait, started: started, delay: delay)
  var stored = List<Frame>()
  var panels = List.filled(3, PanelWait {}), is_up = List.filled_by(3, _ => rng.chance(0.5))
  for _ in 0..300 {
    bench.now += 20ms
    for edit panel in panels {
      if bench.now > delay { panel.unheard += 20ms }
      panel.waited += 20ms
    }

    if stored.size < small_layout.frames and rng.chance(0.05) {
      stored.push(stored.size)
      bench.hear(confirmation(stored))
      for edit panel in panels { panel.timeout = policy.timeout }
    }

    if panels.all(panel => panel.is_silent()) {
      for edit panel in panels { panel.waited = 0s }
    }

    for id, edit panel in panels {
      if rng.chance(if is_up[id] { 0.15 } else { 0.04 }) { is_up[id] = not is_up[id] }
      if not is_up[id] or bench.now < delay { continue }
      bench.report(id, 0)
      panel = PanelWait { timeout: panel.timeout * if panel.is_silent() { 2 } else { 1 } }
    }

    bench.heartbeat()
    for id, edit panel in panels {
      if panel.is_silent() and panel.waited > max(wait, panel.timeout) { panel.is_left_out = true }
      expect bench.manager.panels.left_out.has(id) == panel.is_left_out
    }
  }
}
