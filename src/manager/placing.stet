// Places groups: chooses an assembler for each, and asks it to reserve the space.
part of manager

fn Manager.end_of(self, group: Group) -> Frame { @layout.end_of(group, @round.end) }

fn Manager.is_finished(self, group: Group) -> Bool {
  claim result == every frame in @layout.start_of(group)..@end_of(group) { @stored.includes(frame) }

  @stored.first_absent(@layout.start_of(group)) >= @end_of(group)
}

fn Manager.unfinished_frames(self, group: Group) -> FrameSet {
  FrameSet.of(@stored.absent_in(@layout.start_of(group), @end_of(group)))
}

// Asks for space for as many waiting groups as fit, oldest first.
fn Manager.place_groups(edit self, edit out: Outbox) {
  claim out.extends(old out)
  claim every sent in out.sent_since(old out) { leaves_out(sent.message, @panels.left_out) }
  claim every sent in out.sent_since(old out) { @spares_groups(sent) }

  if not @knows_enough() { return }

  var asked = Set<AssemblerId>(), from: Frame = 0
  while @waiting_group(from) is some(group) {
    offer = best_offer(@offers(), @layout.group_size) else {
      // A redirected group mustn't wait for newer ones. Its pieces may be what has paused the
      // instrument, and then those would never finish.
      newest = @newest_movable_group() else break
      if newest < group { break }
      @recall(newest, :displaced, edit out)
      continue
    }

    @placements[group] = Placement { assembler: offer.assembler, ticket: @stamp.next() }
    asked.add(offer.assembler)
    from = @end_of(group)
  }

  for id in asked { @send_requests(id, edit out) }
}

// The oldest group from this frame on that's unfinished, has no place and is within the lookahead.
fn Manager.waiting_group(self, from: Frame) -> Group? {
  horizon = Int(@layout.group_of(@exposed)) + @policy.lookahead
  var frame = @stored.first_absent(from)
  while frame < @round.end {
    group = @layout.group_of(frame)
    if Int(group) > horizon { break }
    if not @placements.has(group) { return group }
    frame = @stored.first_absent(@end_of(group))
  }

  none
}

// An assembler's advertised space, and how much of it the manager has already asked for.
data Offer { assembler: AssemblerId, space: Size, booked: Size }

// While all the assemblers are full, this and the search below run at every message. So each makes
// just one pass over the groups.
fn Manager.offers(self) -> List<Offer> {
  var groups = List.filled(@assemblers.size, 0)
  for _, placement in @placements { groups[placement.assembler] += 1 }

  var offers = List<Offer>()
  for id, view in @assemblers {
    advert = view.advert else continue
    if not @takes_groups(view) { continue }
    booked = groups[id] * @layout.group_size
    offers.push(Offer { assembler: id, space: advert.space, booked })
  }

  offers
}

// The newest group at an assembler that could be given another in its place.
fn Manager.newest_movable_group(self) -> Group? {
  var newest: Group? = none
  for group, placement in @placements {
    if @takes_groups(@assemblers[placement.assembler]) { newest = max(newest else group, group) }
  }

  newest
}

// Of the assemblers that have room, picks the least busy, and then the largest. Going by free space
// alone would queue everything at one large assembler while the small ones stood idle.
fn best_offer(offers: [Offer], needed: Count) -> Offer? {
  claim if result is some(best) { offers.has(best) and best.booked + needed <= best.space }
  claim if result is none {
    every offer in offers { offer.booked + needed > offer.space }
  }

  offers
    .filter(offer => offer.space - offer.booked >= needed)
    .min_by(offer => (offer.booked, -offer.space))
}

// A stored frame is to the credit of its group's assembler, and a group's last one frees its space.
fn Manager.finish_frame(edit self, frame: Frame) {
  group = @layout.group_of(frame)
  placement = @placements.get(group) else return
  @assemblers[placement.assembler].healthy_at = @now
  if @is_finished(group) { @placements.swap_remove(group) }
}

fn Manager.recall(edit self, group: Group, recall: Recall, edit out: Outbox) {
  placement = @placements.swap_remove(group) else panic("only a placed group is recalled")
  out.log(:recalled(@unfinished_frames(group), placement.assembler, recall))

  // Its work on the group is thrown away, so the time that it has spent can't count against it.
  @assemblers[placement.assembler].healthy_at = @now
}

// The message tells an assembler to wait for all the panels but these.
spec fn leaves_out(message: Message, panels: LeftOut) -> Bool {
  match message {
    :reserve(requests) => identical(requests.left_out, panels)
    :roll_call(_, left_out) => identical(left_out, panels)
    else => false
  }
}

// A request goes only to an assembler that's been taken over, and leaves out no group placed there.
spec fn Manager.spares_groups(self, sent: Envelope) -> Bool {
  if sent.message is :reserve(requests) {
    sent.to is :assembler(id)
      and @assemblers.get(id)?.is_taken_over == true
      and every group, placement in @placements {
        if placement.assembler == id { requests.groups.get(group) == placement.ticket }
      }
  }
}

fn Manager.send_requests(edit self, id: AssemblerId, edit out: Outbox) {
  claim identical(self, Manager { ..old self, stamp: @stamp })
  claim out.extends(old out) and out.envelopes.size == old out.envelopes.size + 1
  claim out.envelopes.last() is some(sent)
    and leaves_out(sent.message, @panels.left_out)
    and @spares_groups(sent)

  // An assembler gives up whatever a request leaves out.
  if not @assemblers[id].is_taken_over {
    out.send(:assembler(id), :roll_call(@stamp.next(), @panels.left_out))
    return
  }

  var groups = Map<Group, Ticket>()
  for group, placement in @placements {
    if placement.assembler == id { groups[group] = placement.ticket }
  }

  requests = Requests {
    stamp: @stamp.next(),
    groups,
    exposed: @exposed,
    left_out: @panels.left_out,
  }

  out.send(:assembler(id), :reserve(requests))
}

fn Manager.send_all_requests(edit self, edit out: Outbox) {
  claim identical(self, Manager { ..old self, stamp: @stamp }) and out.extends(old out)
  claim every sent in out.sent_since(old out) { leaves_out(sent.message, @panels.left_out) }
  claim every sent in out.sent_since(old out) { @spares_groups(sent) }

  for id in 0..@assemblers.size { @send_requests(id, edit out) }
}
