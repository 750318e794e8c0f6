// The faults that a run can be given, each written as KIND:NODE@FROM or KIND:NODE@FROM..UNTIL.
import time
import ./picture { PanelId }
import ./protocol { AssemblerId, Node }

pub type Trouble =
  | crash(Node)             // the node stops and loses its memory, and restarts when the fault ends
  | cut(Node, peer: Node?)  // its link to one peer is down, or else its links to all of them
  | stall(AssemblerId)      // the assembler answers messages, but assembles nothing
  | blind(PanelId)          // the panel fails to read out its exposures

pub data Fault { trouble: Trouble, from: Duration, until: Duration? = none }

pub fn Fault.is_active(self, now: Duration) -> Bool {
  @from <= now and not (@until is some(end) and end <= now)
}

pub fn Fault.separates(self, a: Node, b: Node) -> Bool {
  match @trouble {
    :cut(node, none) => node == a or node == b
    :cut(node, some(peer)) => (node, peer) == (a, b) or (node, peer) == (b, a)
    :crash(_) | :stall(_) | :blind(_) => false
  }
}

// Whether the nodes that it names exist.
pub fn Fault.fits(self, panels: Size, assemblers: Size) -> Bool {
  nodes: List<Node> = match @trouble {
    :crash(node) | :cut(node, none) => [node]
    :cut(node, some(peer)) => [node, peer]
    :stall(id) => [:assembler(id)]
    :blind(id) => [:panel(id)]
  }

  nodes.all(node => match node {
    :panel(id) => id < panels
    :assembler(id) => id < assemblers
    :instrument | :manager | :storage => true
  })
}

pub Trouble is Shown {
  fn text(self) -> Text {
    match self {
      :crash(node) => "crash:{node}"
      :cut(node, none) => "cut:{node}"
      :cut(node, some(peer)) => "cut:{node}/{peer}"
      :stall(id) => "stall:{Node.assembler(id)}"
      :blind(id) => "blind:{Node.panel(id)}"
    }
  }
}

pub Fault is Shown {
  fn text(self) -> Text {
    if @until is some(end) { "{@trouble}@{@from}..{end}" } else { "{@trouble}@{@from}" }
  }
}

pub Fault is FromText {
  misfit = "has to be like crash:manager@1s, cut:panel0/assembler1@1s..2s, stall:assembler0@1s or blind:panel2@1s..2s"

  fn read(text: Str) -> Fault? {
    (what, when) = text.cut('@')
    trouble = try read_trouble(what)
    (start, end) = (try when).cut_text("..")
    from = try time.parse_duration(start)
    if from < 0s { return none }
    end_text = end else return Fault { trouble, from }
    until = try time.parse_duration(end_text)
    if from < until { Fault { trouble, from, until } } else { none }
  }
}

fn read_trouble(text: Str) -> Trouble? {
  (kind, names) = text.cut(':')
  (name, peer) = (try names).cut('/')
  node = try read_node(name)
  match (kind, node, peer) {
    ("crash", :manager | :panel(_) | :assembler(_), none) => :crash(node)
    ("cut", _, none) => :cut(node, none)
    ("cut", _, some(other)) => :cut(node, try read_node(other))
    ("stall", :assembler(id), none) => :stall(id)
    ("blind", :panel(id), none) => :blind(id)
    else => none
  }
}

fn read_node(name: Str) -> Node? {
  if name.strip_prefix("panel") is some(digits) { return :panel(try read_id(digits)) }
  if name.strip_prefix("assembler") is some(digits) { return :assembler(try read_id(digits)) }
  [Node.instrument, :manager, :storage].first_where(node => "{node}" == name)
}

fn read_id(digits: Str) -> Size? { Size.of(try digits.parse_digits(10)) }
