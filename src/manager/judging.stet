// Judges the assemblers. One that goes silent or stores nothing has its groups taken back, and one
// that was stuck then rests while the others have their turns.
part of manager

// While a stuck assembler has its turn, one that works again may be standing idle. So the turns
// double only this often, until a frame is stored.
const max_doublings = 4

// The latest that the manager has heard from an assembler, and how it has judged it.
data AssemblerView {
  contact: Contact,
  advert: Advert? = none,
  is_taken_over: Bool = false,      // whether the placements allow for what it had reserved
  healthy_at: Duration,             // when it last stored a frame, or had an excuse not to
  resting_since: Duration? = none,  // after it's been stuck, it gets no groups for a while
  extra_time: Duration = 0s,        // what it gets on top of the usual patience
  doublings: Size = 0,              // how often its time has doubled
}

fn AssemblerView.restore_times(edit self, timeout: Duration) {
  @contact.timeout = timeout
  @extra_time = 0s
  @doublings = 0
}

fn Manager.is_alive(self, view: AssemblerView) -> Bool {
  view.advert is not none and not view.contact.is_silent(@now)
}

fn Manager.takes_groups(self, view: AssemblerView) -> Bool {
  @is_alive(view) and view.resting_since is none
}

fn Manager.judge_assemblers(edit self, edit out: Outbox) {
  for id in 0..@assemblers.size { @judge_assembler(id, edit out) }
  @end_rests()
}

// Takes back the groups of an assembler that has failed. If there's nowhere else for them to go,
// they stay, since it may be the manager that's cut off.
fn Manager.judge_assembler(edit self, id: AssemblerId, edit out: Outbox) {
  claim identical(out.envelopes, old out.envelopes)

  if not @owes_picture(id) { @assemblers[id].healthy_at = @now }

  alive = @assemblers.count(view => @is_alive(view))
  allowed = @patience() + @assemblers[id].extra_time
  if @assemblers[id].contact.is_silent(@now) {
    if alive > 0 { @recall_all(id, :silent, edit out) }
  } else if @now - @assemblers[id].healthy_at > allowed and alive > 1 {
    @recall_all(id, :stuck, edit out)
    @assemblers[id].resting_since = @now

    // Lost messages may only have slowed it, and a recall throws away the pieces that it had.
    if @assemblers[id].doublings < max_doublings {
      @assemblers[id].extra_time += allowed
      @assemblers[id].doublings += 1
    }
  }
}

// Whether the assembler has an exposed frame to store, and nobody else is known to hold it up.
fn Manager.owes_picture(self, id: AssemblerId) -> Bool {
  if @panels.is_waiting_for_any(@now) { return false }
  if @storage is some(contact) and contact.is_silent(@now) { return false }
  @placements.any((group, placement) => {
    placement.assembler == id and @stored.first_absent(@layout.start_of(group)) < @exposed
  })
}

fn Manager.recall_all(edit self, id: AssemblerId, recall: Recall, edit out: Outbox) {
  groups = @placements.filter((_, placement) => placement.assembler == id).keys()
  for group in groups.sorted() { @recall(group, recall, edit out) }
}

fn Manager.end_rests(edit self) {
  // That's long enough for each of the others to have a turn, even if most are stuck too. Like the
  // turns, it shrinks again when a frame is stored.
  rest = @longest_turn() * (4 * @assemblers.size)
  for edit view in @assemblers {
    if view.resting_since is some(since) and @now - since >= rest { view.resting_since = none }
  }

  // If every assembler that's alive is resting, the one that has rested longest goes back to work.
  next = @assemblers.find_min_by(view => (not @is_alive(view), view.resting_since else 0s))
  if next is some(id) { @assemblers[id].resting_since = none }
}

// The policy's patience allows for two timeouts, so it grows with the longest of them.
fn Manager.patience(self) -> Duration {
  var longest = @storage?.timeout else @policy.timeout
  for view in @panels.views { longest = max(longest, view.contact.timeout) }
  for view in @assemblers { longest = max(longest, view.contact.timeout) }
  @policy.patience + (longest - @policy.timeout) * 2
}

// The longest that it would now wait for any assembler to store a frame.
pub fn Manager.longest_turn(self) -> Duration {
  @patience() + (@assemblers.map(view => view.extra_time).max() else 0s)
}
