type SmallFrame = Int where 0 <= it < 12

test "neighbors print as one run" {
  expect "{FrameSet.of([9, 0, 2, 1, 13, 12, 2])}" == "0-2, 9, 12-13"
  expect "{FrameSet()}" == ""
}

test "a set agrees with a plain list" (added: List<SmallFrame>, others: List<SmallFrame>) {
  var set = FrameSet(), other = FrameSet()
  for frame in added { set.add(frame) }
  for frame in others { other.add(frame) }

  members =
    List.filled_by(12, frame => Frame(frame)).filter(frame => added.any(each => each == frame))
  expect set == FrameSet.of(members)
  expect set.count() == members.size
  expect set.without(other) == members.filter(frame => others.all(each => each != frame))
  for frame in 0..14 {
    expect set.has(frame) == members.has(frame)
    var absent = frame
    while members.has(absent) { absent += 1 }
    expect set.first_absent(frame) == absent
  }
}
