test "it stops a lag after the first request, and goes on from the next frame" {
  var instrument = Instrument(3, 15ms), out = Outbox {}
  instrument.receive(:command(Stamp { count: 2 }, :pause), 0ms)
  instrument.receive(:command(Stamp { count: 3 }, :pause), 9ms)
  expect instrument.pulse(10ms, edit out) == 0
  expect instrument.pulse(20ms, edit out) is none

  instrument.receive(:command(Stamp { count: 1 }, :run), 25ms)  // This one was overtaken.
  expect instrument.pulse(30ms, edit out) is none

  instrument.receive(:command(Stamp { count: 4 }, :run), 35ms)
  expect instrument.pulse(40ms, edit out) == 1
  expect out.events == [:paused(1), :resumed(1)]
}
