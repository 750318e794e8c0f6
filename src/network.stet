// A simulated network that delays, reorders, repeats and loses messages, as its seed decides.
import random
import ./protocol { Envelope, Message, Node }

pub type Percent = F64 where 0.0 <= it <= 100.0, "has to be a percentage from 0 to 100"
pub type Delay = Duration where it >= 0s, "can't be negative"

pub data Quality {
  delay: Delay,
  jitter: Delay = 0s,
  loss: Percent = 0.0,
  duplicates: Percent = 0.0,
}

// A message on its way. Packets are numbered in the order that they're sent.
pub data Packet { arrival: Duration, number: Int, from: Node, to: Node, message: Message }

pub type Network {
  quality: Quality,
  rng: random.Rng,
  packets: Heap<Packet> = Heap(),
  pub readonly packet_count: Int = 0,
}

pub fn Network.new(quality: Quality, seed: Int) -> Network {
  Network { quality, rng: random.new(seed) }
}

fn arrives_first(a: Packet, b: Packet) -> Bool { (a.arrival, a.number) < (b.arrival, b.number) }

pub fn Network.send(edit self, from: Node, take envelope: Envelope, now: Duration) {
  if @rng.chance(@quality.duplicates / 100.0) { @carry(from, envelope, now) }
  @carry(from, envelope, now)
}

fn Network.carry(edit self, from: Node, take envelope: Envelope, now: Duration) {
  if @rng.chance(@quality.loss / 100.0) { return }
  Envelope { to, message } = take envelope
  arrival = now + @quality.delay + @rng.between(0, @quality.jitter.micros()) * 1us
  @packets.push(Packet { arrival, number: @packet_count, from, to, message }, arrives_first)
  @packet_count += 1
}

pub fn Network.next_arrival(self) -> Duration? { @packets.peek()?.arrival }

pub fn Network.take_next(edit self) -> Packet? { @packets.pop(arrives_first) }

pub fn Network.in_flight(self) -> [Packet] { @packets.unordered() }
