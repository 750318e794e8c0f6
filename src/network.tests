// Sends 1,000 messages at once, and returns the packets as they arrive.
fn deliveries(quality: Quality, seed: Int = 1) -> List<Packet> {
  var network = Network(quality, seed), packets = List<Packet>()
  for frame in 0..1000 {
    network.send(:panel(0), Envelope { to: :assembler(0), message: :no_piece(0, frame) }, 1s)
  }

  while network.take_next() is some(packet) { packets.push(packet) }
  packets
}

test "a steady network delivers everything once, in order" {
  packets = deliveries(Quality { delay: 2ms })
  expect packets.map(packet => packet.number) == List.filled_by(1000, number => number)
  expect packets.all(packet => packet.arrival == 1002ms)
}

test "jitter reorders messages, in the same way for the same seed" {
  quality = Quality { delay: 2ms, jitter: 3ms }
  packets = deliveries(quality)
  expect packets.all(packet => 1002ms <= packet.arrival <= 1005ms)
  expect packets.map(packet => packet.arrival).is_sorted()
  expect not packets.map(packet => packet.number).is_sorted()
  expect packets == deliveries(quality) and packets != deliveries(quality, seed: 2)
}

test "messages are lost and repeated as often as asked" {
  expect deliveries(Quality { delay: 0s, loss: 100.0 }).is_empty()
  expect 700 < deliveries(Quality { delay: 0s, loss: 25.0 }).size < 800
  expect deliveries(Quality { delay: 0s, duplicates: 100.0 }).size == 2000
}
