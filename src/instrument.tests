import ./helpers { first_round }

fn command(count: Int, asked: Command) -> Message {
  :orders(Orders { stamp: Stamp { count }, command: asked, round: Frozen.of(Round.planned(3)) })
}

test "it stops a lag after the first request, and goes on from the next frame" {
  var instrument = Instrument(3, 15ms), out = Outbox {}
  instrument.receive(command(2, :pause), 0ms)
  instrument.receive(command(3, :pause), 9ms)
  expect instrument.pulse(10ms, edit out) == 0
  expect instrument.pulse(20ms, edit out) is none

  instrument.receive(command(1, :run), 25ms)  // This one was overtaken.
  expect instrument.pulse(30ms, edit out) is none

  instrument.receive(command(4, :run), 35ms)
  expect instrument.pulse(40ms, edit out) == 1
  expect out.events == [:paused(1), :resumed(1)]
}

// Asks for frames 0 and 2 again.
fn request(count: Int, asked: Command?) -> Message {
  :orders(Orders { stamp: Stamp { count }, command: asked, round: first_round(3, [0, 2]) })
}

// An instrument that's slow to stop. It has taken its three frames, and then had these messages.
fn finished(messages: [Message]) -> Instrument {
  var instrument = Instrument(3, 1h), out = Outbox {}
  for _ in 0..4 { _ = instrument.pulse(0s, edit out) }
  for message in messages { instrument.receive(message, 1s) }
  instrument
}

test "a round is taken once, however often it's asked for" {
  var instrument = finished([]), out = Outbox {}, taken = List<Frame?>()
  for count in 1..=4 {
    instrument.receive(request(count, :run), 1s)
    taken.push(instrument.pulse(1s, edit out))
  }

  expect taken == [3, 4, none, none]
  expect out.events == [
    :retaken(Retake { round: 1, frame: 3, original: 0 }),
    :retaken(Retake { round: 1, frame: 4, original: 2 }),
  ]
}

test "a pause holds back a round's first exposure, in whatever order they arrive" {
  messages: List<Message> = each(
    [request(2, :pause)],
    [command(1, :pause), request(2, :pause)],
    [command(1, :pause), request(2, none)],
    [command(2, :pause), request(1, :run)],
    [request(2, :pause), request(1, :run)],
  )
  var instrument = finished(messages), out = Outbox {}
  expect instrument.pulse(1s, edit out) is none and out.events == [:paused(3)]
  instrument.receive(command(3, :run), 2s)
  expect instrument.pulse(2s, edit out) == 3
}

test "a pause that comes after a round's request has the usual lag" {
  var instrument = finished([request(1, :run), request(2, :pause)]), out = Outbox {}
  expect instrument.pulse(2s, edit out) == 3
  expect instrument.pulse(2h, edit out) is none
}
