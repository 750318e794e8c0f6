// A round of exposures. The planned frames are round 0, and each later round retakes those that the
// one before it left without a complete picture.
import ./frame_set { Frame, FrameSet }

pub type RoundNumber = Int where it >= 0, "can't be negative"

pub type Round {
  pub readonly number: RoundNumber,
  pub readonly first: Frame,
  pub readonly end: Frame,              // the frame after its last
  pub readonly originals: List<Frame>,  // the planned frames that it retakes
}

pub fn Round.planned(frames: Size) -> Round {
  Round { number: 0, first: 0, end: frames, originals: [] }
}

// The planned frame that one of this round's exposures is a picture of.
pub fn Round.original_of(self, frame: Frame) -> Frame {
  if @number == 0 { frame } else { @originals[frame - @first] }
}

// The round that follows this one, unless all its pictures are complete.
pub fn Round.next(self, complete: FrameSet) -> Round? {
  originals = complete.absent_in(@first, @end).map(frame => @original_of(frame))
  if originals.is_empty() { return none }
  Round { number: @number + 1, first: @end, end: @end + originals.size, originals }
}
