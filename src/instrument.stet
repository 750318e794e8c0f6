// The rules of the instrument. It triggers the panels by a timing cable and not by the network, so
// they all see an exposure at the same moment and under the same number.
import ./frame_set { Frame }
import ./protocol { Command, Message, Orders, Outbox, Retake, Stamp }
import ./round { Round }

pub type Instrument {
  round: Frozen<Round>,  // the latest that it has been asked for
  lag: Duration,         // how long it goes on exposing after it's asked to pause
  latest_command: Stamp = Stamp {},
  stops_at: Duration? = none,
  is_paused: Bool = false,
  pub readonly exposed: Size = 0,
}

pub fn Instrument.new(frames: Size, lag: Duration) -> Instrument {
  Instrument { round: Frozen.of(Round.planned(frames)), lag }
}

spec fn Instrument.is_new(self, orders: Orders) -> Bool {
  orders.command is not none and orders.stamp > @latest_command
}

// When it would stop, going by the commands alone.
spec fn Instrument.stop_after(self, orders: Orders, now: Duration) -> Duration? {
  if not @is_new(orders) { return @stops_at }
  if orders.command == :pause { @stops_at else (now + @lag) } else { none }
}

pub fn Instrument.receive(edit self, message: Message, now: Duration) {
  // It takes up each round once, however late or often it's asked.
  claim message is :orders(given)
    and identical(
      @round,
      if given.round.number > old @round.number { given.round } else { old @round },
    )

  // It obeys the newest command, and a repeated request doesn't put the pause off. A pause that
  // stands when a round arrives is due at once.
  claim message is :orders(given)
    and @latest_command == if (old self).is_new(given) { given.stamp } else { old @latest_command }
  claim message is :orders(given) and match (old self).stop_after(given, now) {
    some(stop) if @round.number > old @round.number => @stops_at == min(stop, now)
    some(stop) => @stops_at == stop
    none => @stops_at is none
  }

  // Nothing else changes which frames are taken.
  claim self == Instrument {
    ..old self,
    round: @round,
    latest_command: @latest_command,
    stops_at: @stops_at,
  }

  :orders(orders) = message else panic("the instrument is only sent orders")
  if orders.command is some(command) { @obey(orders.stamp, command, now) }
  if orders.round.number > @round.number {
    @round = orders.round

    // It stands still between rounds, so it needs no time to stop.
    @stops_at = @stops_at.map(time => min(time, now))
  }
}

fn Instrument.obey(edit self, stamp: Stamp, command: Command, now: Duration) {
  if stamp <= @latest_command { return }
  @latest_command = stamp
  match command {
    :pause => if @stops_at is none { @stops_at = now + @lag }
    :run => @stops_at = none
  }
}

// Called at the frame rate. Returns the frame's number if it takes an exposure.
pub fn Instrument.pulse(edit self, now: Duration, edit out: Outbox) -> Frame? {
  // It takes an exposure unless it's finished or a pause is due, and skips no frame number.
  claim (result is none)
    == (old @exposed == @round.end or (@stops_at is some(stop) and stop <= now))
  claim if result is some(taken) {
    taken == old @exposed and @exposed == taken + 1
  } else {
    @exposed == old @exposed
  }

  // Each retake is logged, with the planned frame that has its place in the round.
  claim if result is some(taken) and @round.number > 0 {
    out.events.last() is some(:retaken(retake))
      and retake.frame == taken
      and retake.round == @round.number
      and @round.originals.get(taken - @round.first) == retake.original
  }

  // Only a command can start or end a pause.
  claim self == Instrument { ..old self, is_paused: @is_paused, exposed: @exposed }

  if @exposed == @round.end { return none }
  frame = @exposed
  should_pause = @stops_at is some(time) and time <= now
  if should_pause != @is_paused {
    out.log(if should_pause { :paused(frame) } else { :resumed(frame) })
  }

  @is_paused = should_pause
  if @is_paused { return none }
  if @round.number > 0 {
    out.log(:retaken(Retake { round: @round.number, frame, original: @round.original_of(frame) }))
  }

  @exposed += 1
  frame
}
