// The rules of the instrument. It triggers the panels by a timing cable and not by the network, so
// they all see an exposure at the same moment and under the same number.
import ./frame_set { Frame }
import ./protocol { Message, Outbox, Stamp }

pub type Instrument {
  frames: Size,
  lag: Duration,  // how long it goes on exposing after it's asked to pause
  latest_command: Stamp = Stamp {},
  stops_at: Duration? = none,
  is_paused: Bool = false,
  pub readonly exposed: Size = 0,
}

pub fn Instrument.new(frames: Size, lag: Duration) -> Instrument { Instrument { frames, lag } }

pub fn Instrument.receive(edit self, message: Message, now: Duration) {
  // It obeys the newest command, and a repeated request doesn't put the pause off.
  claim message is :command(sent_at, asked)
    and if sent_at <= old @latest_command {
      self == old self
    } else {
      @latest_command == sent_at and match asked {
        :pause => @stops_at == ((old @stops_at) else (now + @lag))
        :run => @stops_at is none
      }
    }

  // A command never changes which frames are taken.
  claim self == Instrument { ..old self, latest_command: @latest_command, stops_at: @stops_at }

  :command(stamp, command) = message else panic("the instrument is only sent commands")
  if stamp <= @latest_command { return }
  @latest_command = stamp
  match command {
    :pause => if @stops_at is none { @stops_at = now + @lag }
    :run => @stops_at = none
  }
}

// Called at the frame rate. Returns the frame's number if it takes an exposure.
pub fn Instrument.pulse(edit self, now: Duration, edit out: Outbox) -> Frame? {
  // It takes an exposure unless it's finished or a pause is due, and skips no frame number.
  claim (result is none) == (old @exposed == @frames or (@stops_at is some(due) and due <= now))
  claim if result is some(taken) {
    taken == old @exposed and @exposed == taken + 1
  } else {
    @exposed == old @exposed
  }

  // Only a command can start or end a pause.
  claim self == Instrument { ..old self, is_paused: @is_paused, exposed: @exposed }

  if @exposed == @frames { return none }
  frame = @exposed
  should_pause = @stops_at is some(time) and time <= now
  if should_pause != @is_paused {
    out.log(if should_pause { :paused(frame) } else { :resumed(frame) })
  }

  @is_paused = should_pause
  if @is_paused { return none }
  @exposed += 1
  frame
}
