test "a picture is complete once it has each panel's piece" {
  var picture = Picture(7, 2)
  picture.add(Piece { frame: 7, panel: 1, pixels: 11 })
  expect not picture.is_settled() and not picture.is_complete()
  picture.add(Piece { frame: 7, panel: 0, pixels: 10 })
  expect picture.is_settled() and picture.is_complete()
}

test "a repeat, another exposure or an unknown panel can't stand in for a piece" {
  var picture = Picture(7, 2)
  first = Piece { frame: 7, panel: 0, pixels: 10 }
  picture.add(first)
  picture.add(Piece { frame: 7, panel: 0, pixels: 99 })
  picture.add(Piece { frame: 8, panel: 1, pixels: 99 })
  picture.add(Piece { frame: 7, panel: 2, pixels: 99 })
  expect picture.tiles == [:filled(first), :awaited]
}

test "a missing piece settles a picture without completing it" {
  var picture = Picture(7, 2)
  picture.add(Piece { frame: 7, panel: 0, pixels: 10 })
  picture.mark_missing(0)
  picture.mark_missing(1)
  expect picture.is_settled() and not picture.is_complete()
  expect picture.missing_panels() == [1]
}
