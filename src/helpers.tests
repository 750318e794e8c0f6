// Shared by the tests of single nodes.
import ./frame_set { Frame, FrameSet }
import ./picture { PanelId, Picture, Piece }
import ./protocol { Layout, Message, Node, Outbox }
import ./round { Round }

pub const small_layout = Layout { frames: 40, group_size: 4, panels: 2, assemblers: 2 }

pub fn piece_of(frame: Frame, panel: PanelId) -> Piece {
  Piece { frame, panel, pixels: u64(frame * 10 + panel) }
}

pub fn whole_picture(frame: Frame) -> Picture {
  var whole = Picture(frame, small_layout.panels)
  for panel in 0..small_layout.panels { whole.add(piece_of(frame, panel)) }
  whole
}

pub fn without_panel_1(frame: Frame) -> Picture {
  var partial = Picture(frame, 2)
  partial.add(piece_of(frame, 0))
  partial.mark_missing(1)
  partial
}

// The first round of retakes, after these of the planned frames were spoiled.
pub fn first_round(frames: Size, spoiled: [Frame]) -> Frozen<Round> {
  complete = FrameSet.of(FrameSet.of(spoiled).absent_in(0, frames))
  Frozen.of(Round.planned(frames).next(complete) else panic("no frame was spoiled"))
}

pub fn confirmation(frames: [Frame]) -> Message {
  :stored(Frozen.of(FrameSet.of(frames)), Frozen.of(Round.planned(small_layout.frames)))
}

pub fn sent_to(out: Outbox, node: Node) -> List<Message> {
  out.envelopes.filter(envelope => envelope.to == node).map(envelope => envelope.message)
}
