// A round of exposures. The planned frames are round 0, and each later round retakes those that the
// one before it left without a complete picture.
import ./frame_set { Frame, FrameSet, is_rising }

pub type RoundNumber = Int where it >= 0, "can't be negative"

pub type Round {
  pub readonly number: RoundNumber,
  pub readonly first: Frame,
  pub readonly end: Frame,              // the frame after its last
  pub readonly originals: List<Frame>,  // the planned frames that it retakes
}
  // It has just one exposure for each of them, lowest first.
  claim if @number > 0 { @end == @first + @originals.size }
  claim is_rising(@originals)

pub fn Round.planned(frames: Size) -> Round {
  Round { number: 0, first: 0, end: frames, originals: [] }
}

// The planned frame that one of this round's exposures is a picture of.
pub fn Round.original_of(self, frame: Frame) -> Frame {
  claim if @number == 0 {
    result == frame
  } else {
    every at, original in @originals {
      if frame == @first + at { result == original }
    }
  }

  if @number == 0 { frame } else { @originals[frame - @first] }
}

// It goes on from the next frame number, and retakes exactly the planned frames whose pictures in
// the earlier round aren't complete.
pub spec fn Round.follows(self, earlier: Round, complete: FrameSet) -> Bool {
  retakes_all = every frame in earlier.first..earlier.end {
    complete.includes(frame) or @originals.has(earlier.original_of(frame))
  }

  retakes_no_other = every original in @originals {
    any frame in earlier.first..earlier.end {
      earlier.original_of(frame) == original and not complete.includes(frame)
    }
  }

  @number == earlier.number + 1 and @first == earlier.end and retakes_all and retakes_no_other
}

// The round that follows this one, unless all its pictures are complete.
pub fn Round.next(self, complete: FrameSet) -> Round? {
  claim (result is none) == every frame in @first..@end { complete.includes(frame) }
  claim if result is some(next) { next.follows(self, complete) }

  originals = complete.absent_in(@first, @end).map(frame => @original_of(frame))
  if originals.is_empty() { return none }
  Round { number: @number + 1, first: @end, end: @end + originals.size, originals }
}
