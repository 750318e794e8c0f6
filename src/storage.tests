import ./helpers { confirmation, sent_to, small_layout, whole_picture }

test "a stored frame is confirmed to everyone, and again at each heartbeat" {
  var storage = Storage(small_layout), out = Outbox {}
  storage.receive(:write(1, whole_picture(5)), edit out)
  storage.heartbeat(edit out)
  expect sent_to(out, each(:manager, :panel(0), :panel(1), :assembler(0), :assembler(1)))
    == [confirmation([5]), confirmation([5])]
}

test "a frame that two assemblers write is stored once" {
  var storage = Storage(small_layout), out = Outbox {}
  storage.receive(:write(1, whole_picture(5)), edit out)
  storage.receive(:write(0, whole_picture(5)), edit out)
  expect out.events == [:stored(1, whole_picture(5))]
}
