// The manager's watch on the panels: what each last said, which are silent, and which it has gone
// on without. Only this module leaves a panel out, or lets it count again.
import ../picture { Count, PanelId }
import ../protocol { LeftOut, Message, Outbox, Status }
import ./contact { Contact }

// The latest that the manager has heard from a panel. Every status sets off a pass over all of
// these, so they're kept small.
pub data PanelView { contact: Contact, status: Status? = none }

pub type PanelWatch {
  pub readonly views: List<PanelView>,
  pub readonly heard_at: List<Duration?>,  // when each panel was last heard, if it ever was
  pub readonly waits_from: Duration,       // no earlier time counts toward a wait
  pub readonly left_out: LeftOut = Frozen.of(Set()),
}
  claim @heard_at.size == @views.size

pub fn PanelWatch.new(panels: Count, contact: Contact, now: Duration) -> PanelWatch {
  PanelWatch {
    views: List.filled(panels, PanelView { contact }),
    heard_at: List.filled(panels, none),
    waits_from: now,
  }
}

// Whether the message is a status from this panel that's newer than any that it has heard.
pub spec fn PanelWatch.is_news_from(self, panel: Int, message: Message) -> Bool {
  message is :status(sender, status)
    and sender == panel
    and not (@views.get(panel)?.status is some(latest) and status.stamp <= latest.stamp)
}

// The panel is silent, some other panel isn't, and since the waits last began afresh, it has gone
// unheard for longer than both the wait and its timeout.
pub spec fn PanelWatch.has_waited_out(self, id: Int, panel_wait: Duration?, now: Duration) -> Bool {
  view = @views.get(id) else return false
  since = if @heard_at[id] is some(heard) { max(heard, @waits_from) } else { @waits_from }
  panel_wait is some(wait)
    and now - since > wait
    and now - since > view.contact.timeout
    and now - view.contact.timed_from > view.contact.timeout
    and any other in @views { now - other.contact.timed_from <= other.contact.timeout }
}

// Takes in a status, so that its panel counts again. Returns false for one that's late or repeated.
pub fn PanelWatch.hear(
  edit self,
  id: PanelId,
  status: Status,
  now: Duration,
  edit out: Outbox,
) -> Bool {
  if @views[id].status is some(latest) and status.stamp <= latest.stamp { return false }

  // It may have been the manager that was cut off, so the others' silence has shown nothing yet.
  if @views[id].contact.is_silent(now) and not @hears_any(now) { @waits_from = now }

  @views[id].status = status
  @views[id].contact.hear(now)
  @heard_at[id] = now
  if @left_out.has(id) {
    _ = @left_out.edit_value(panels => panels.swap_remove(id))
    out.log(:heard_again(id))
  }

  true
}

// Goes on without each panel that it has waited long enough for. If all are silent, there'd be no
// pictures, or it may be the manager that's cut off.
pub fn PanelWatch.end_waits(edit self, panel_wait: Duration?, now: Duration, edit out: Outbox) {
  claim identical(out.envelopes, old out.envelopes)
  claim every id in 0..@views.size {
    @left_out.has(id) == ((old @left_out).has(id) or @has_waited_out(id, panel_wait, now))
  }

  wait = panel_wait else return
  if not @hears_any(now) { return }
  for id, view in @views {
    if not @is_waiting_for(id, now) { continue }
    waited = now - max(@heard_at[id] else @waits_from, @waits_from)
    if waited <= max(wait, view.contact.timeout) { continue }
    _ = @left_out.edit_value(panels => panels.add(id))
    out.log(:left_out(id))
  }
}

// Whether the panel is silent, and the manager hasn't gone on without it.
pub fn PanelWatch.is_waiting_for(self, id: PanelId, now: Duration) -> Bool {
  @views[id].contact.is_silent(now) and not @left_out.has(id)
}

pub fn PanelWatch.is_waiting_for_any(self, now: Duration) -> Bool {
  for id in 0..@views.size {
    if @is_waiting_for(id, now) { return true }
  }

  false
}

pub fn PanelWatch.hears_any(self, now: Duration) -> Bool {
  @views.any(view => not view.contact.is_silent(now))
}

pub fn PanelWatch.restore_timeouts(edit self, timeout: Duration) {
  for edit view in @views { view.contact.timeout = timeout }
}
