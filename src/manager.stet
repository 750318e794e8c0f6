// The rules of the manager. This file has its state and its two steps, `receive` and `heartbeat`,
// with what's proved of them. Each job that they call on has a file in manager/:
// - panel_watch.stet watches the panels, and may go on without one that stays silent.
// - judging.stet takes groups back from assemblers that have failed.
// - takeover.stet finds out after a restart where the groups are.
// - placing.stet asks assemblers to reserve space for groups.
// - routing.stet tells the panels of the space that has been granted.
// - pacing.stet asks the instrument for pauses and retakes.
import ./frame_set { Frame, FrameSet }
import ./manager/contact { Contact }
import ./manager/panel_watch { PanelWatch }
import ./picture { Count, PanelId }
import ./protocol {
  Advert, AssemblerId, Command, Envelope, Group, Layout, LeftOut, Message, Orders, Outbox,
  PauseReason, Placement, Recall, Requests, Routes, Stamp, Status, Ticket,
}
import ./round { Round }

part manager/judging, manager/pacing, manager/placing, manager/routing, manager/takeover

pub data Policy {
  lookahead: Size,               // how many groups to place beyond the one that's being exposed
  pause_at: Size,                // pause when any panel holds this many pieces
  resume_at: Size,               // resume when no panel holds more than this
  delay: Duration,               // the least time that a message takes
  jitter: Duration,              // the most that's added to the delay
  timeout: Duration,             // how long a node may go unheard before it counts as silent
  patience: Duration,            // how long an assembler may have work and store nothing
  panel_wait: Duration? = none,  // how long to wait for a silent panel, if not for good
}

pub type Manager {
  layout: Layout,
  policy: Policy,
  pub readonly now: Duration,  // the time of its latest step
  stamp: Stamp,
  command: Command?,  // none after a restart, until it knows whether the instrument should run
  pub readonly round: Frozen<Round>,  // the latest that it knows to be due
  pub readonly panels: PanelWatch,
  assemblers: List<AssemblerView>,
  stored: Frozen<FrameSet> = Frozen.of(FrameSet()),
  storage: Contact? = none,
  exposed: Size = 0,
  pub readonly placements: Map<Group, Placement> = Map(),  // the space that it has asked for
  routes: Map<Group, Placement> = Map(),                   // what it last told the panels
}

pub fn Manager.new(layout: Layout, policy: Policy, now: Duration) -> Manager {
  claim result.panels.left_out.is_empty()
    and result.stamp.started == now
    and result.panels.waits_from == now

  // At the start of a run, a node's silence doesn't count until it could have been heard.
  contact = Contact { timed_from: max(now, policy.delay), timeout: policy.timeout }
  Manager {
    layout,
    policy,
    now,
    stamp: Stamp { started: now },
    command: if now == 0s { :run } else { none },
    round: Frozen.of(Round.planned(layout.frames)),
    panels: PanelWatch(layout.panels, contact, now),
    assemblers: List.filled(layout.assemblers, AssemblerView { contact, healthy_at: now }),
  }
}

// It routes only groups whose space has been granted, and sends only the orders that stand.
spec fn Manager.may_send(self, message: Message) -> Bool {
  match message {
    :routes(routes) => routes.end == @round.end
      and every group, placement in routes.groups { is_granted(@assemblers, group, placement) }
    :orders(orders) => @command == orders.command and identical(orders.round, @round)
    :reserve(_) | :roll_call(_, _) => leaves_out(message, @panels.left_out)
    else => false
  }
}

pub fn Manager.receive(edit self, message: Message, now: Duration, edit out: Outbox) {
  claim every sent in out.sent_since(old out) { @may_send(sent.message) }
  claim every sent in out.sent_since(old out) { @spares_groups(sent) }

  // It goes by the newest advert that each assembler has sent.
  claim @assemblers.size == old @assemblers.size
  claim every id, earlier in old @assemblers {
    if message is :advert(sender, advert)
        and sender == id
        and not (earlier.advert is some(latest) and advert.stamp <= latest.stamp) {
      @assemblers[id].advert is some(kept) and identical(kept, advert)
    } else {
      identical(@assemblers[id].advert, earlier.advert)
    }
  }

  // A late status never replaces a newer one, makes a silent panel look alive or changes the
  // command.
  claim @panels.views.size == old @panels.views.size
  claim every id, earlier in old @panels.views {
    if (old @panels).is_news_from(id, message) {
      message is :status(_, status)
        and @panels.views[id].status == status
        and @panels.heard_at[id] == now
        and @panels.views[id].contact.timed_from == now
    } else {
      @panels.views[id].status == earlier.status
        and @panels.heard_at[id] == (old @panels.heard_at)[id]
        and @panels.views[id].contact.timed_from == earlier.contact.timed_from
    }
  }

  // No message makes it go on without a panel, and one counts again as soon as it's heard.
  claim every id: PanelId {
    @panels.left_out.has(id)
      == ((old @panels.left_out).has(id) and not (old @panels).is_news_from(id, message))
  }

  // The waits begin afresh just if it hears a panel when every one is silent.
  claim if message is :status(id, _)
      and (old @panels).is_news_from(id, message)
      and (old @panels.views).all(view => now - view.contact.timed_from > view.contact.timeout) {
    @panels.waits_from == now
  } else {
    @panels.waits_from == old @panels.waits_from
  }

  // It knows of no round but those that storage says are due, and never goes back to an earlier
  // one.
  claim identical(@round, old @round)
    or (message is :stored(_, round)
      and identical(@round, round)
      and round.number > old @round.number)

  // Its decision goes by the real time and policy, and by the exposures that panels have reported.
  claim @now == now and @policy == old @policy and @layout == old @layout
  claim @exposed == old @exposed or (message is :status(_, status) and @exposed == status.exposed)
  claim if (message is :status(id, _) and (old @panels).is_news_from(id, message))
      or @round.number > old @round.number {
    @is_paced(old @command)
  } else {
    @command == old @command
  }

  @now = now
  left_out_count = @panels.left_out.size
  match message {
    :advert(id, advert) => @hear_assembler(id, advert, edit out)
    :status(id, status) => @hear_panel(id, status, edit out)
    :stored(stored, round) => @hear_storage(stored, round, edit out)
    else => panic("the manager was sent another node's message")
  }

  has_kept_groups = @take_over()
  @place_groups(edit out)
  if @panels.left_out.size < left_out_count { @send_all_requests(edit out) }
  if has_kept_groups { @send_routes(edit out) }
}

pub fn Manager.heartbeat(edit self, now: Duration, edit out: Outbox) {
  claim every sent in out.sent_since(old out) { @may_send(sent.message) }
  claim every sent in out.sent_since(old out) { @spares_groups(sent) }
  claim every id, earlier in old @assemblers {
    identical(@assemblers.get(id)?.advert, earlier.advert)
  }

  // Every panel is told of all the groups that have been granted.
  claim every id in 0..@layout.panels {
    any sent in out.sent_since(old out) { @tells_routes(sent, id) }
  }

  claim every group, placement in @placements {
    if is_granted(@assemblers, group, placement) { @routes.get(group) == placement }
  }

  // It goes on without just the panels that it has waited out.
  claim every id in 0..@panels.views.size {
    @panels.left_out.has(id)
      == ((old @panels.left_out).has(id)
        or (old @panels).has_waited_out(id, @policy.panel_wait, now))
  }

  // Whichever those are, it never lets retakes be spent while a panel is silent.
  claim if @round.number > 0 and @exposed < @round.end {
    every view in @panels.views { @command == :pause or not view.contact.is_silent(now) }
  }

  claim @policy == old @policy and @layout == old @layout and @exposed == old @exposed
  claim identical(@round, old @round) and @panels.waits_from == old @panels.waits_from
  claim @panels.views == old @panels.views and @panels.heard_at == old @panels.heard_at
  claim @now == now and @is_paced(old @command)
  claim if @command is some(command) {
    out.sent_since(old out).last() is some(sent)
      and sent.to == :instrument
      and sent.message is :orders(told)
      and told.command == command
  }

  @now = now
  @judge_assemblers(edit out)
  @panels.end_waits(@policy.panel_wait, now, edit out)
  _ = @take_over()
  @place_groups(edit out)
  @pace_instrument(edit out)

  @send_all_requests(edit out)

  spec first = out.envelopes.size - old out.envelopes.size
  @send_routes(edit out)
  @send_orders(edit out)
  prove every id in 0..@layout.panels { @tells_routes(out.sent_since(old out)[first + id], id) }
}

fn Manager.hear_panel(edit self, id: PanelId, status: Status, edit out: Outbox) {
  is_first = @panels.views[id].status is none
  is_news = @panels.hear(id, status, @now, edit out)
  if not is_news { return }
  @exposed = max(@exposed, status.exposed)
  @pace_instrument(edit out)

  // After a restart, a round may have been waiting just for this panel.
  if is_first and @command is none { @send_orders(edit out) }
}

fn Manager.hear_assembler(edit self, id: AssemblerId, advert: Advert, edit out: Outbox) {
  edit view = @assemblers[id]
  if view.advert is some(latest) and advert.stamp <= latest.stamp { return }
  view.advert = advert
  view.contact.hear(@now)
  if @granted() != @routes { @send_routes(edit out) }
}

fn Manager.hear_storage(
  edit self,
  stored: Frozen<FrameSet>,
  round: Frozen<Round>,
  edit out: Outbox,
) {
  if @is_too_soon_to_trust_storage() { return }
  var contact = @storage else Contact { timed_from: @now, timeout: @policy.timeout }
  contact.hear(@now)
  @storage = contact

  confirmed = stored.without(@stored)
  if confirmed.is_empty() { return }
  @stored = stored
  @restore_timeouts()
  for frame in confirmed { @finish_frame(frame) }

  // This comes last, so that a short group finishes, and is then placed again for its retakes.
  if round.number > @round.number { @ask_for_round(round, edit out) }
}

// Timeouts only grow while nothing is being stored, so an old outage doesn't hide the next one.
fn Manager.restore_timeouts(edit self) {
  @panels.restore_timeouts(@policy.timeout)
  if edit @storage is some(contact) { contact.timeout = @policy.timeout }
  for edit view in @assemblers { view.restore_times(@policy.timeout) }
}
