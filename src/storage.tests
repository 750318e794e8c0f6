import ./helpers { confirmation, sent_to, small_layout, whole_picture, without_panel_1 }

test "a stored frame is confirmed to everyone, and again at each heartbeat" {
  var storage = Storage(small_layout), out = Outbox {}
  storage.receive(:write(1, whole_picture(5)), edit out)
  storage.heartbeat(edit out)
  expect sent_to(out, each(:manager, :panel(0), :panel(1), :assembler(0), :assembler(1)))
    == [confirmation([5]), confirmation([5])]
}

test "a frame that two assemblers write is stored once" {
  var storage = Storage(small_layout), out = Outbox {}
  storage.receive(:write(1, whole_picture(5)), edit out)
  storage.receive(:write(0, whole_picture(5)), edit out)
  expect out.events == [:picture_stored(1, whole_picture(5))]
}

// Writes the pictures, and describes the round that the manager was last told of.
fn Storage.round_after(edit self, pictures: [Picture]) -> Text {
  var out = Outbox {}
  for written in pictures { @receive(:write(0, written), edit out) }
  some(:stored(_, round)) = sent_to(out, :manager).last() else panic("each write is confirmed")
  "round {round.number}: {round.originals} from {round.first}"
}

test "a round is due once all of the last is stored, until there have been enough" {
  var storage = Storage(Layout { ..small_layout, frames: 3, retakes: 2 })
  expect storage.round_after([without_panel_1(2), without_panel_1(0)]) == "round 0: [] from 0"
  expect storage.round_after([whole_picture(1)]) == "round 1: [0, 2] from 3"
  expect storage.round_after([without_panel_1(4)]) == "round 1: [0, 2] from 3"
  expect storage.round_after([whole_picture(3)]) == "round 2: [2] from 5"
  expect not storage.has_whole_round()
  expect storage.round_after([without_panel_1(5)]) == "round 2: [2] from 5"
  expect storage.has_whole_round()
}

test "only a frame's first picture decides whether it's retaken" {
  var storage = Storage(Layout { ..small_layout, frames: 3, retakes: 2 })
  twice = [whole_picture(0), without_panel_1(0), without_panel_1(1), whole_picture(1)]
  expect storage.round_after(twice) == "round 0: [] from 0"
  expect storage.round_after([whole_picture(2)]) == "round 1: [1] from 3"
  expect storage.round_after([whole_picture(3), without_panel_1(3)]) == "round 1: [1] from 3"
}
