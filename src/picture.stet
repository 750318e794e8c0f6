// A frame's picture, as it's put together from the panels' pieces.
import ./frame_set { Frame }

// Panels are numbered from 0.
pub type PanelId = Size

// A number of things of which there's at least one.
pub type Count = Int where 1 <= it <= 1 << 56

// What one panel read out from one exposure. A single number stands in for its pixels.
pub data Piece { frame: Frame, panel: PanelId, pixels: u64 }

// A picture's place for one panel. It's `missing` once that panel has said that it has no piece, or
// the picture has been assembled without waiting for it.
pub type Tile = awaited | filled(Piece) | missing

pub type Picture { pub readonly frame: Frame, pub readonly tiles: List<Tile> }
  // Each piece is from this exposure, and is in its own panel's place.
  claim every panel, tile in @tiles {
    if tile is :filled(piece) { piece.frame == @frame and piece.panel == panel }
  }

pub fn Picture.new(frame: Frame, panels: Count) -> Picture {
  claim result.frame == frame and result.tiles.size == panels

  Picture { frame, tiles: List.filled(panels, Tile.awaited) }
}

pub fn Picture.awaits(self, panel: PanelId) -> Bool { @tiles.get(panel) is some(:awaited) }

// A panel's first answer stands, so a repeated piece is ignored. So is one from another exposure.
pub fn Picture.add(edit self, piece: Piece) {
  if piece.frame == @frame and @awaits(piece.panel) { @tiles[piece.panel] = :filled(piece) }
}

pub fn Picture.mark_missing(edit self, panel: PanelId) {
  if @awaits(panel) { @tiles[panel] = :missing }
}

// Stops waiting for these panels. Any answers that they've given stand.
pub fn Picture.go_without(edit self, panels: Set<PanelId>) {
  claim @frame == old @frame and @tiles.size == old @tiles.size
  claim if (old self).is_settled() { identical(self, old self) }
  claim every panel, tile in old @tiles {
    @tiles[panel] == if tile is :awaited and panels.has(panel) { Tile.missing } else { tile }
  }

  for panel in panels {
    invariant every at, tile in old @tiles {
      @tiles[at]
        == if tile is :awaited and panels.has(at) and not _rest.has(at) {
          Tile.missing
        } else {
          tile
        }
    }

    @mark_missing(panel)
  }
}

// Whether every panel's place is decided, with a piece or without one.
pub fn Picture.is_settled(self) -> Bool { @tiles.all(tile => tile is not :awaited) }

// Whether every panel has answered, apart from these.
pub fn Picture.awaits_only(self, panels: Set<PanelId>) -> Bool {
  claim result == every panel, tile in @tiles { tile is not :awaited or panels.has(panel) }

  for panel, tile in @tiles {
    if tile is :awaited and not panels.has(panel) { return false }
  }

  true
}

pub fn Picture.has_pieces(self) -> Bool { @tiles.any(tile => tile is :filled(_)) }

pub fn Picture.is_complete(self) -> Bool {
  claim result == every panel, tile in @tiles {
    tile is :filled(piece) and piece.panel == panel and piece.frame == @frame
  }

  @tiles.all(tile => tile is :filled(_))
}

pub fn Picture.missing_panels(self) -> List<PanelId> {
  var panels = List<PanelId>()
  for panel, tile in @tiles {
    if tile is :missing { panels.push(panel) }
  }

  panels
}
