// Routes groups: tells the panels where to send each one, once its space has been granted.
part of manager

// The assembler's latest advert has the group reserved, for this very request.
spec fn is_granted(assemblers: [AssemblerView], group: Group, placement: Placement) -> Bool {
  assemblers.get(placement.assembler)?.advert is some(advert)
    and advert.reserved.get(group) == placement.ticket
}

spec fn Manager.tells_routes(self, sent: Envelope, panel: Int) -> Bool {
  sent.to is :panel(id)
    and id == panel
    and sent.message is :routes(routes)
    and identical(routes.groups, @routes)
    and routes.end == @round.end
}

// The placements that panels may use.
fn Manager.granted(self) -> Map<Group, Placement> {
  claim every group, placement in result { is_granted(@assemblers, group, placement) }
  claim every group, placement in @placements {
    if is_granted(@assemblers, group, placement) { result.get(group) == placement }
  }

  @placements.filter(
    (group, placement) => @assemblers[placement.assembler].advert?.reserved.get(group)
      == placement.ticket
  )
}

fn Manager.send_routes(edit self, edit out: Outbox) {
  claim out.extends(old out) and out.sent_since(old out).size == @layout.panels
  claim every id, sent in out.sent_since(old out) {
    @may_send(sent.message) and @tells_routes(sent, id)
  }

  claim every group, placement in @placements {
    if is_granted(@assemblers, group, placement) { @routes.get(group) == placement }
  }

  previous = replace(edit @routes, @granted())
  changed = @routes.filter((group, placement) => previous.get(group) != placement)
  for group in changed.keys().sorted() {
    out.log(:routed(@unfinished_frames(group), changed[group].assembler))
  }

  routes = Routes { stamp: @stamp.next(), groups: @routes, end: @round.end }
  out.send_to_panels(@layout, :routes(Frozen.of(routes)))
}
