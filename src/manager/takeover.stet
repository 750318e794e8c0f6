// Takes over from an earlier manager. A manager saves nothing, so it calls the roll of the
// assemblers, and keeps each unfinished group where they say that it's reserved.
part of manager

fn Manager.has_restarted(self) -> Bool { @stamp.started > 0s }

// A message that arrives this soon may be older than one that the last manager heard. A finished
// group would then seem to be waiting, and could displace a kept one.
fn Manager.is_too_soon_to_trust_storage(self) -> Bool {
  @has_restarted() and @now < @stamp.started + @policy.jitter
}

// Whether it knows what's stored, and what each assembler has reserved unless that one is silent.
// Any sooner, the first assembler to speak would get every group, even one that's finished or that
// another has. An advert from before the roll call won't do, since it may have been overtaken, or
// an earlier manager's request may still be on its way.
fn Manager.knows_enough(self) -> Bool {
  @storage is not none and @assemblers.all(view => {
    view.is_taken_over
      or view.contact.is_silent(@now)
      or view.advert?.manager_started == @stamp.started
  })
}

// Keeps each unfinished group where an earlier manager had it reserved, and returns whether there
// were any. It does so once for each assembler, or a group that's taken back would return.
fn Manager.take_over(edit self) -> Bool {
  // It goes only by an answer to its own roll call. Each unfinished group in that is then placed
  // there, unless a reservation that was asked for no earlier has it.
  claim @assemblers.size == old @assemblers.size
  claim every id, view in @assemblers {
    if view.is_taken_over and not (old @assemblers)[id].is_taken_over {
      view.advert is some(advert)
        and advert.manager_started == @stamp.started
        and every group, ticket in advert.reserved {
          @is_finished(group) or (@placements.get(group) is some(kept) and kept.ticket >= ticket)
        }
    }
  }

  // It adds nothing but advertised reservations for unfinished groups, and an earlier request never
  // replaces a later one.
  claim every group, earlier in old @placements {
    @placements.get(group) is some(kept) and kept.ticket >= earlier.ticket
  }

  claim every group, placement in @placements {
    (old @placements).get(group) == placement
      or (is_granted(@assemblers, group, placement) and not @is_finished(group))
  }

  if @assemblers.all(view => view.is_taken_over) or not @knows_enough() { return false }
  var has_kept_groups = false
  for id in 0..@assemblers.size {
    if @assemblers[id].is_taken_over or @assemblers[id].contact.is_silent(@now) { continue }
    @assemblers[id].is_taken_over = true
    advert = @assemblers[id].advert else panic("it has answered the roll call")
    for group, ticket in advert.reserved {
      if @is_finished(group) { continue }
      if @placements.get(group) is some(rival) and rival.ticket > ticket { continue }
      @placements[group] = Placement { assembler: id, ticket }
      has_kept_groups = true
    }
  }

  has_kept_groups
}
