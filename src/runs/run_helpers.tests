// Shared by the tests of whole runs.
import ../fault { Fault }
import ../frame_set { FrameSet }
import ../protocol { Event }
import ../retake_model { RetakeModel }
import ../setup { Setup }
import ../simulation { Simulation }

pub fn with_faults(texts: [Str], base: Setup = Setup {}) -> Setup {
  Setup { ..base, faults: texts.map(text => Fault.read(text) else panic("not a fault")) }
}

pub fn events_of(setup: Setup) -> List<Event> {
  var simulation = Simulation(setup), events = List<Event>()
  while not simulation.is_over() { events.append(simulation.step()) }
  events
}

pub fn end_time(setup: Setup) -> Duration {
  var run = Simulation(setup)
  while not run.is_over() { _ = run.step() }
  run.now
}

pub fn finishes(setup: Setup) -> Bool {
  var model = RetakeModel(setup)
  for event in events_of(setup) { model.check_event(event) }
  model.is_finished()
}

pub fn complete_frames(events: [Event]) -> Text {
  var frames = FrameSet()
  for event in events {
    if event is :picture_stored(_, picture) and picture.is_complete() { frames.add(picture.frame) }
  }

  "{frames}"
}
