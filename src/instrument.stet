// The rules of the instrument. It triggers the panels by a timing cable and not by the network, so
// they all see an exposure at the same moment and under the same number.
import ./frame_set { Frame }

pub type Instrument { frames: Size, pub readonly exposed: Size = 0 }

pub fn Instrument.new(frames: Size) -> Instrument { Instrument { frames } }

// Called at the frame rate. Returns the frame's number if it takes an exposure.
pub fn Instrument.pulse(edit self) -> Frame? {
  if @exposed == @frames { return none }
  @exposed += 1
  @exposed - 1
}
