// Shared by the tests of single nodes.
import ./frame_set { Frame, FrameSet }
import ./picture { PanelId, Picture, Piece }
import ./protocol { Layout, Message, Node, Outbox }

pub const small_layout = Layout { frames: 40, group_size: 4, panels: 2, assemblers: 2 }

pub fn piece_of(frame: Frame, panel: PanelId) -> Piece {
  Piece { frame, panel, pixels: u64(frame * 10 + panel) }
}

pub fn whole_picture(frame: Frame) -> Picture {
  var whole = Picture(frame, small_layout.panels)
  for panel in 0..small_layout.panels { whole.add(piece_of(frame, panel)) }
  whole
}

pub fn confirmation(frames: [Frame]) -> Message { :stored(Frozen.of(FrameSet.of(frames))) }

pub fn sent_to(out: Outbox, node: Node) -> List<Message> {
  out.envelopes.filter(envelope => envelope.to == node).map(envelope => envelope.message)
}
