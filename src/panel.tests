import ./helpers { confirmation, piece_of, sent_to, small_layout }

// Routes group 0, which is frames 0 to 3.
fn route(count: Int, assembler: AssemblerId, end: Frame = small_layout.frames) -> Message {
  stamp = Stamp { count }
  placement = protocol.Placement { assembler, ticket: stamp }
  :routes(Frozen.of(Routes { stamp, groups: Map.of_pairs([(protocol.Group(0), placement)]), end }))
}

// A panel with room for three pieces, after some exposures.
fn exposed_panel(frames: Size, edit out: Outbox) -> Panel {
  var panel = Panel(1, small_layout, 3, 0, 0s)
  for frame in 0..frames { panel.expose(frame, piece_of(frame, 1).pixels, edit out) }
  panel
}

test "pieces wait for a route, and stay in the buffer until they're stored" {
  var out = Outbox {}
  var panel = exposed_panel(2, edit out)
  panel.receive(:resend(0, [0, 1]), edit out)
  expect sent_to(out, :assembler(0)).is_empty()
  panel.receive(route(1, 0), edit out)
  expect sent_to(out, :assembler(0)) == [:piece(piece_of(0, 1)), :piece(piece_of(1, 1))]
  expect panel.buffer.size == 2
  panel.receive(confirmation([1]), edit out)
  expect panel.buffer.keys() == [0]
}

test "a redirect moves the unfinished frames, and a late route doesn't move them back" {
  var out = Outbox {}
  var panel = exposed_panel(2, edit out)
  for message in [confirmation([0]), route(2, 1), route(1, 0), :resend(0, [1])] {
    panel.receive(message, edit out)
  }

  expect sent_to(out, :assembler(0)).is_empty()
  expect sent_to(out, :assembler(1)) == [:piece(piece_of(1, 1))]
}

test "an overflow loses the newest piece, and tells the log and the assembler" {
  var out = Outbox {}
  var panel = exposed_panel(4, edit out)
  panel.receive(route(1, 0), edit out)
  expect panel.buffer.keys() == [0, 1, 2]
  expect out.events == [:lost(1, 3, :overflow)]
  expect sent_to(out, :assembler(0)).last() == :no_piece(1, 3)
}

test "after a restart, earlier frames have no piece, but later ones may yet" {
  var panel = Panel(1, small_layout, 3, 1, 5s), out = Outbox {}
  panel.receive(route(1, 0), edit out)
  expect sent_to(out, :assembler(0)) == [:no_piece(1, 0)]
}

test "a retake doesn't follow the route that its group had in the last round" {
  var out = Outbox {}
  var panel = exposed_panel(2, edit out)
  for message in [confirmation([0, 1]), route(1, 0, end: 2)] { panel.receive(message, edit out) }
  panel.expose(2, piece_of(2, 1).pixels, edit out)
  panel.receive(:resend(0, [2]), edit out)
  expect sent_to(out, :assembler(0)).is_empty()

  // A restarted manager may keep the very same reservation for it.
  kept = Routes { stamp: Stamp { started: 1s }, groups: panel.routes.groups, end: 3 }
  panel.receive(:routes(Frozen.of(kept)), edit out)
  expect sent_to(out, :assembler(0)) == [:piece(piece_of(2, 1))]
}
