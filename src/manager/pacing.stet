// Paces the instrument: asks it to pause while a panel is full or silent, and to take each round of
// retakes that storage says is due.
part of manager

// A full or silent panel means a pause, unless all the frames have been exposed. Otherwise the
// earlier command stands, until every panel has drained. One that's left out counts only for
// retakes.
spec fn Manager.is_paced(self, earlier: Command?) -> Bool {
  counts_all =
    @round.number > 0 or (@stamp.started > 0s and @storage is none and @exposed >= @layout.frames)

  is_needed = any id, view in @panels.views {
    (counts_all or not @panels.left_out.has(id))
      and (@now - view.contact.timed_from > view.contact.timeout
        or (view.status is some(status) and status.held >= @policy.pause_at))
  }

  has_drained = every id, view in @panels.views {
    (@panels.left_out.has(id) and not counts_all)
      or (view.status is some(status) and status.held <= @policy.resume_at)
  }

  if is_needed {
    if @exposed == @round.end { @command == earlier } else { @command == :pause }
  } else {
    if has_drained { @command == :run } else { @command == earlier }
  }
}

// Between the two levels the last command stands, so the instrument doesn't stop at every frame.
fn Manager.pace_instrument(edit self, edit out: Outbox) {
  claim @is_paced(old @command)

  if @pause_reason() is some(reason) {
    if @command == :pause or @exposed == @round.end { return }
    @command = :pause
    out.log(:pause_requested(reason))
  } else {
    if @command == :run or not @have_panels_drained() { return }
    @command = :run
    out.log(:run_requested)
  }

  @send_orders(edit out)
}

fn Manager.pause_reason(self) -> PauseReason? {
  for id, view in @panels.views {
    if view.contact.is_silent(@now) and @paces_by(id) { return :silent(id) }
    if view.status is some(status) and status.held >= @policy.pause_at and @paces_by(id) {
      return :filling(id, status.held)
    }
  }

  none
}

fn Manager.have_panels_drained(self) -> Bool {
  for id, view in @panels.views {
    has_drained = view.status is some(status) and status.held <= @policy.resume_at
    if not has_drained and @paces_by(id) { return false }
  }

  true
}

// Retakes would be wasted without a panel, so one that's left out still holds those back.
fn Manager.paces_by(self, id: PanelId) -> Bool {
  not @panels.left_out.has(id) or @may_be_retaking()
}

// Until a restarted manager hears from storage, the instrument may have a round that it doesn't.
fn Manager.may_be_retaking(self) -> Bool {
  @round.number > 0 or (@has_restarted() and @storage is none and @exposed >= @layout.frames)
}

fn Manager.ask_for_round(edit self, round: Frozen<Round>, edit out: Outbox) {
  @round = round
  out.log(:retake_requested(FrameSet.of(round.originals)))
  @pace_instrument(edit out)
  @send_orders(edit out)
}

// After a restart, a round needn't wait for a command, but it does wait for each panel to be heard,
// since one may be full or down.
fn Manager.has_orders(self) -> Bool {
  @command is not none or (@round.number > 0 and @panels.views.all(view => view.status is not none))
}

fn Manager.send_orders(edit self, edit out: Outbox) {
  if not @has_orders() { return }
  out.send(:instrument, :orders(Orders { stamp: @stamp.next(), command: @command, round: @round }))
}
