type SmallFrame = Int where 0 <= it < 12

test "neighbors print as one run" {
  expect "{FrameSet.of([9, 0, 2, 1, 13, 12, 2])}" == "0-2, 9, 12-13"
  expect "{FrameSet()}" == ""
}

test "a set agrees with a plain list" (added: List<SmallFrame>, others: List<SmallFrame>) {
  var set = FrameSet(), other = FrameSet()
  for frame in added { set.add(frame) }
  for frame in others { other.add(frame) }

  members =
    List.filled_by(12, frame => Frame(frame)).filter(frame => added.any(each => each == frame))
  expect set == FrameSet.of(members)
  expect set.count() == members.size
  expect set.without(other) == members.filter(frame => others.all(each => each != frame))
  for frame in 0..14 {
    expect set.has(frame) == members.has(frame)
    var absent = frame
    while members.has(absent) { absent += 1 }
    expect set.first_absent(frame) == absent
  }
}

test "the printed set reads back as the frames that were put in it" (frames: List<u8>) {
  var listed = List<Int>()
  for part in "{FrameSet.of(frames.map(frame => Frame(frame)))}".replace(",", "").words() {
    ends = part.split('-').map(number => number.to_int() else panic("not a frame number"))
    for frame in ends[0]..=ends[ends.size - 1] { listed.push(frame) }
  }

  expect listed == Set.of(frames.map(frame => Int(frame))).keys().sorted()
}
