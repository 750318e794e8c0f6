import ./helpers { confirmation, piece_of, sent_to, small_layout, whole_picture, without_panel_1 }

fn request(count: Int, groups: [Size], exposed: Size = 0, without: [PanelId] = []) -> Message {
  stamp = Stamp { count }
  :reserve(Requests {
    stamp,
    groups: Map.of(groups, group => (Group(group), stamp)),
    exposed,
    left_out: Frozen.of(Set.of(without)),
  })
}

// From a manager that has restarted.
fn roll_call(count: Int, without: [PanelId] = []) -> Message {
  :roll_call(Stamp { started: 1s, count }, Frozen.of(Set.of(without)))
}

// An assembler with room for two groups of four frames, which has received these messages.
fn after(messages: [Message]) -> Assembler {
  var assembler = Assembler(0, small_layout, 11, 0s), out = Outbox {}
  for message in messages { assembler.receive(message, edit out) }
  assembler
}

test "it advertises only the groups that fit" {
  var assembler = after([]), out = Outbox {}
  assembler.receive(request(1, [0, 1, 2]), edit out)
  expect sent_to(out, :manager) is [:advert(0, advert)]
    and advert.reserved.keys() == [Group(0), Group(1)]
}

test "a piece is refused where no space is reserved" {
  expect after([request(1, [0]), :piece(piece_of(4, 0))]).pictures.is_empty()
}

test "a group that's taken back frees its space, and a late request doesn't undo that" {
  var out = Outbox {}
  var assembler = after([
    request(1, [0, 1]),
    :piece(piece_of(0, 0)),
    :piece(piece_of(0, 1)),
    request(3, [1, 2]),
    request(2, [0, 1]),
  ])
  assembler.assemble(edit out)
  expect assembler.reserved.keys() == [Group(1), Group(2)]
  expect out.envelopes.is_empty()
}

test "a new manager is told what's reserved, and then the old one can't change it" {
  var assembler = after([request(1, [0]), :piece(piece_of(0, 0))]), out = Outbox {}
  for count in 1..=2 { assembler.receive(roll_call(count), edit out) }

  assembler.receive(request(2, [1]), edit out)
  expect sent_to(out, :manager) is [:advert(0, advert)]
    and advert.manager_started == 1s
    and advert.reserved.keys() == [Group(0)]
  expect assembler.reserved.keys() == [Group(0)] and assembler.pictures.keys() == [0]
}

test "it asks again for the pieces of exposed frames that it lacks" {
  var out = Outbox {}
  var assembler = after([request(1, [0], exposed: 3), confirmation([0]), :piece(piece_of(1, 0))])
  assembler.heartbeat(edit out)
  expect sent_to(out, :panel(0)) == [:resend(0, [2])]
  expect sent_to(out, :panel(1)) == [:resend(0, [1, 2])]
}

test "a picture is written again until storage confirms it" {
  var out = Outbox {}
  var assembler = after([request(1, [0]), :piece(piece_of(2, 0)), :piece(piece_of(2, 1))])
  assembler.assemble(edit out)
  assembler.heartbeat(edit out)
  assembler.receive(confirmation([2]), edit out)
  assembler.heartbeat(edit out)
  expect sent_to(out, :storage) == [:write(0, whole_picture(2)), :write(0, whole_picture(2))]
}

test "a picture waits for a piece until its panel says that there's none" {
  var out = Outbox {}
  var assembler = after([request(1, [0]), :piece(piece_of(2, 0)), :piece(piece_of(2, 0))])
  assembler.assemble(edit out)
  expect out.envelopes.is_empty()
  assembler.receive(:no_piece(1, 2), edit out)
  assembler.assemble(edit out)
  expect sent_to(out, :storage) is [:write(0, written)] and written.missing_panels() == [1]
}

test "the oldest picture is assembled first, and one with no pieces takes no work" {
  var assembler = after([request(1, [0]), :no_piece(0, 0), :no_piece(1, 0)]), out = Outbox {}
  for frame in reverse 1..3 {
    for panel in 0..2 { assembler.receive(:piece(piece_of(frame, panel)), edit out) }
  }

  assembler.assemble(edit out)
  expect sent_to(out, :storage) is [:write(0, first), :write(0, second)]
    and (first.frame, second.frame) == (0, 1)
}

test "a queued picture that another assembler gets stored isn't started again or written" {
  var out = Outbox {}
  var assembler = after([
    request(1, [0]),
    :piece(piece_of(2, 0)),
    :piece(piece_of(2, 1)),
    confirmation([2]),
    confirmation([3]),
    :piece(piece_of(2, 0)),
  ])
  assembler.assemble(edit out)
  expect assembler.pictures.is_empty() and out.envelopes.is_empty()
}

// The pictures that it writes, given time to assemble all that it holds.
fn Assembler.finish(edit self) -> List<Message> {
  var out = Outbox {}
  for _ in 0..=@pictures.size { @assemble(edit out) }
  sent_to(out, :storage)
}

test "it stops waiting for a panel that's left out, even for a frame that it already holds" {
  notice = each(request(2, [0], without: [1]), roll_call(1, without: [1]))
  var assembler = after([request(1, [0]), :piece(piece_of(0, 0)), notice, :piece(piece_of(1, 0))])
  expect assembler.finish() == [:write(0, without_panel_1(0)), :write(0, without_panel_1(1))]
}

test "it uses a piece from a panel that's left out, whenever that arrives before assembly" {
  var messages: List<Message> = [
    request(1, [0]),
    request(2, [0], without: [1]),
    :piece(piece_of(0, 0)),
  ]
  messages.insert(each(1..=3), :piece(piece_of(0, 1)))
  var assembler = after(messages)
  expect assembler.finish() == [:write(0, whole_picture(0))]
}

test "a queued picture waits for a panel that counts again, whatever a late message says" {
  (earlier, later) = each(
    (request(2, [0], without: [1]), request(3, [0])),
    (request(2, [0], without: [1]), roll_call(1)),
    (roll_call(1, without: [1]), roll_call(2)),
  )
  var assembler = after([request(1, [0]), earlier, :piece(piece_of(0, 0)), later, earlier])
  expect assembler.finish().is_empty()

  var out = Outbox {}
  assembler.receive(:piece(piece_of(0, 1)), edit out)
  expect assembler.finish() == [:write(0, whole_picture(0))]
}

test "a picture that's been written isn't changed or assembled again when its panel returns" {
  var assembler = after([request(1, [0], without: [1]), :piece(piece_of(0, 0))]), out = Outbox {}
  expect assembler.finish() == [:write(0, without_panel_1(0))]
  for message in [request(2, [0]), :piece(piece_of(0, 1))] { assembler.receive(message, edit out) }
  expect assembler.finish().is_empty() and assembler.pictures[0] == without_panel_1(0)
}
