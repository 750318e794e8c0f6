// Everything that describes a run. It's also the command line, and its comments are the help.
import cli
import ./fault { Fault }
import ./manager { Policy }
import ./network { Delay, Percent, Quality }
import ./picture { Count }
import ./protocol { Layout }
import ./round { RoundNumber }

// How often something happens in a second. The simulated clock counts microseconds.
pub type Rate = F64 where 0.000001 <= it <= 1_000_000.0, "has to be from 0.000001 to 1000000"

pub type PanelCount = Int where 1 <= it <= 10_000
pub type Level = Int where 0 <= it <= 100
pub type Interval = Duration where it > 0s, "has to be longer than 0s"

// Simulates a detector's panels, assemblers and manager, and prints the run log.
pub data Setup {
  frames: Size = 100,  // how many exposures to take
  retakes: RoundNumber = 0,  // the most rounds of retakes of spoiled pictures
  rate: Rate = 100.0,  // exposures a second
  group: Count = 8,  // frames in a group
  panels: PanelCount = 4,  // how many panels the detector has
  panel_buffer: Count = 32,  // pieces that each panel can hold
  assemblers: Buffers = Buffers { sizes: [16, 16, 16] },  // frames that each assembler can hold
  assembly_rate: Rate = 50.0,  // pictures that one assembler makes in a second
  lookahead: Size = 2,  // groups to place beyond the one being exposed
  pause_at: Level = 75,  // ask for a pause when a panel's buffer is N percent full
  resume_at: Level = 25,  // resume when none is more than N percent full
  pause_lag: Delay = 20ms,  // how long the instrument takes to stop
  heartbeat: Interval = 20ms,  // how often nodes report and retry
  timeout: Interval = 100ms,  // how long the manager lets a node stay silent
  panel_wait: Interval? = none,  // go on without a panel that's unheard for longer than this
  delay: Delay = 1ms,  // the least time that a message takes
  jitter: Delay = 500us,  // the most that's added to the delay
  loss: Percent = 0.0,  // the percentage of messages that are lost
  duplicates: Percent = 0.0,  // the percentage of messages that are sent twice
  seed: Int = 1,  // decides the network's luck
  faults: List<Fault> = [],  // crash, cut, stall or blind, as in crash:assembler1@200ms..1s
  give_up: Interval = 30s,  // end a run that has been stuck for this long
  quiet: Bool = false,  // print only the summary
}
  where assemblers.sizes.all(size => size >= group),
    "each of --assemblers has to hold at least one --group",
    resume_at < pause_at, "--resume-at has to be below --pause-at",
    heartbeat < timeout, "--heartbeat has to be shorter than --timeout",
    faults.all(fault => fault.fits(panels, assemblers.sizes.size)),
    "a --fault names a node that doesn't exist (they're numbered from 0)"

pub Setup is cli.Cli {
  assemblers as "--assemblers N,N,...", faults as "--fault FAULT", quiet as "-q --quiet"
}

// One buffer size for each assembler, written as "16,16,32".
pub data Buffers { sizes: List<Size> } where sizes.size > 0

pub Buffers is Shown {
  fn text(self) -> Text { @sizes.map(size => "{size}").join(",") }
}

pub Buffers is FromText {
  misfit = "has to be buffer sizes, as in 16,16,32"

  fn read(text: Str) -> Buffers? {
    var sizes = List<Size>()
    for part in text.split(',') { sizes.push(try Size.of(try part.to_int())) }
    Buffers { sizes }
  }
}

pub fn Setup.layout(self) -> Layout {
  Layout {
    frames: @frames,
    retakes: @retakes,
    group_size: @group,
    panels: @panels,
    assemblers: @assemblers.sizes.size,
  }
}

pub fn Setup.policy(self) -> Policy {
  // The levels are just the percentages that were asked for, in whole pieces.
  claim every held: Size {
    (held >= result.pause_at) == (held * 100 >= @panel_buffer * @pause_at)
      and (held <= result.resume_at) == (held * 100 <= @panel_buffer * @resume_at)
  }

  // However they round, a full panel asks for a pause, and an empty one doesn't.
  claim result.resume_at < result.pause_at <= @panel_buffer
  claim result.panel_wait == @panel_wait

  // Jitter alone can put this much time between two heartbeats of a healthy node.
  timeout = max(@timeout, @heartbeat + @jitter)
  Policy {
    lookahead: @lookahead,
    pause_at: (@panel_buffer * @pause_at).ceil_div(100),
    resume_at: @panel_buffer * @resume_at / 100,
    delay: @delay,
    jitter: @jitter,
    timeout,
    // Six messages lead from a request for space to a confirmed picture. The second timeout lets
    // the manager notice first if it's really a panel or storage that has gone.
    patience: (@delay + @jitter) * 6 + time_for(1, @assembly_rate) + timeout * 2,
    panel_wait: @panel_wait,
  }
}

pub fn Setup.quality(self) -> Quality {
  Quality { delay: @delay, jitter: @jitter, loss: @loss, duplicates: @duplicates }
}

// How long it takes for something to happen `count` times.
pub fn time_for(count: Int, rate: Rate) -> Duration {
  Duration.from_float_seconds(F64(count) / rate) else panic("the run has outlasted the clock")
}
