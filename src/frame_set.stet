// Sets of frame numbers. Frames mostly finish in order, so a set is kept as runs of neighbors, and
// stays small enough to send in a message however long the experiment is.

// The instrument numbers its exposures from 0.
pub type Frame = Size

data Run { first: Frame, last: Frame } where first <= last

pub type FrameSet { runs: List<Run> = [] }
  // The runs are in order, and never touch.
  claim every i in 0..@runs.size {
    every j in i + 1..@runs.size { @runs[i].last + 1 < @runs[j].first }
  }

pub fn FrameSet.new() -> FrameSet { FrameSet {} }

pub fn FrameSet.of(frames: [Frame]) -> FrameSet {
  claim every frame: Frame { result.includes(frame) == frames.has(frame) }

  var set = FrameSet()
  for frame in frames.sorted() { set.add(frame) }
  set
}

// The frames from `start` up to, but not including, `end`.
pub fn FrameSet.span(start: Frame, end: Frame) -> FrameSet {
  claim every frame: Int { result.includes(frame) == (start <= frame < end) }

  if start < end { FrameSet { runs: [Run { first: start, last: end - 1 }] } } else { FrameSet() }
}

pub spec fn FrameSet.includes(self, frame: Int) -> Bool {
  any run in @runs { run.first <= frame <= run.last }
}

pub fn FrameSet.is_empty(self) -> Bool {
  claim result == every frame: Frame { not @includes(frame) }

  @runs.is_empty()
}

pub fn FrameSet.count(self) -> Int { @runs.sum(run => run.last - run.first + 1) }

// The position of the run that has the frame, or else of the first run after it.
fn FrameSet.position(self, frame: Frame) -> Int {
  claim 0 <= result <= @runs.size
  claim every i in 0..@runs.size { (i < result) == (@runs[i].last < frame) }

  @runs.partition_point(run => run.last < frame)
}

pub fn FrameSet.has(self, frame: Frame) -> Bool {
  claim result == @includes(frame)

  @runs.get(@position(frame)) is some(run) and run.first <= frame
}

pub fn FrameSet.add(edit self, frame: Frame) {
  claim every other: Int {
    @includes(other) == (other == frame or (old self).includes(other))
  }

  if @has(frame) { return }
  at = @position(frame)
  joins_previous = at > 0 and @runs[at - 1].last + 1 == frame
  joins_next = at < @runs.size and @runs[at].first - 1 == frame
  if joins_previous and joins_next {
    next = @runs.remove(at)
    @runs[at - 1].last = next.last
  } else if joins_previous {
    @runs[at - 1].last = frame
  } else if joins_next {
    @runs[at].first = frame
  } else {
    @runs.insert(at, Run { first: frame, last: frame })
  }
}

// The first frame, at `start` or later, that isn't in the set.
pub fn FrameSet.first_absent(self, start: Frame) -> Frame {
  claim start <= result and not @includes(result)
  claim every frame in start..result { @includes(frame) }

  if @runs.get(@position(start)) is some(run) and run.first <= start { run.last + 1 } else { start }
}

// Lowest first, and none twice.
pub spec fn is_rising(frames: [Frame]) -> Bool {
  every i in 0..frames.size {
    every j in i + 1..frames.size { frames[i] < frames[j] }
  }
}

// Lists the frames from `start` up to, but not including, `end` that aren't in the set.
pub fn FrameSet.absent_in(self, start: Frame, end: Int) -> List<Frame> {
  claim every frame in result { start <= frame < end and not @includes(frame) }
  claim every absent: Frame {
    if start <= absent < end and not @includes(absent) { result.has(absent) }
  }

  claim is_rising(result)

  var frames = List<Frame>(), frame = @first_absent(start)
  while frame < end {
    frames.push(frame)
    frame = @first_absent(frame + 1)
  }

  frames
}

// Lists the frames that `other` lacks, in order, without visiting those that both have.
pub fn FrameSet.without(self, other: FrameSet) -> List<Frame> {
  claim every frame in result { @includes(frame) and not other.includes(frame) }
  claim every frame: Frame {
    if @includes(frame) and not other.includes(frame) { result.has(frame) }
  }

  var frames = List<Frame>()
  for run in @runs { frames.append(other.absent_in(run.first, run.last + 1)) }
  frames
}

// Prints as "0-7, 9, 12-13".
pub FrameSet is Shown {
  fn text(self) -> Text {
    @runs
      .map(run => if run.first == run.last { "{run.first}" } else { "{run.first}-{run.last}" })
      .join(", ")
  }
}
