# Notes

## Open questions
There are none.

## Rules that must always hold
1. A picture that's listed as complete has exactly one piece from each panel, all from the same
   exposure.
2. A group goes only to an assembler that has reserved space for it, and no assembler promises more
   space than it has, before or after a restart.
3. A running panel keeps each piece in its buffer until storage confirms that frame.
4. Nothing is lost silently. Each piece is stored, still held by its panel, or listed as missing by
   its frame number.
5. No frame is stored twice, however often its group is redirected.
6. Once the faults are over, and as long as one assembler is left, every exposure is stored, also on
   a lossy network, and every planned frame has a complete picture or `--retakes` retakes.
7. A manager's restart never, by itself, makes a working assembler that it can hear discard a piece
   of a group that was last placed there.
8. A planned frame is retaken only if all its pictures so far are stored incomplete, and just once
   in a round, whatever messages are lost, repeated or late, and however often the manager restarts.
9. A frame is listed as recovered only if storage has a complete picture that was exposed as a
   retake of that very frame.
10. With `--panel-wait`, panels that die for good don't keep any planned frame from being exposed
    and stored, as long as one panel and the other nodes work.
11. An assembler stops waiting for a panel only if the manager has gone on without it.
12. Time during which the manager found every panel silent never counts toward going on without one.

## Other rules
- Frames, panels and assemblers are numbered from 0. Groups begin at multiples of `--group`, and a
  short or redirected group still reserves a whole group's space.
- An assembler that's smaller than a group is refused.
- There's one storage node. It can be cut off, but loses nothing.
- A frame that has lost a piece is stored as incomplete, and stays so even if it's retaken.
- A panel that stays silent keeps the instrument paused, and the frames that need it wait, until the
  manager goes on without it. With no `--panel-wait`, it never does.
- It does so at the first heartbeat at which that panel is silent, has gone unheard for longer than
  `--panel-wait`, and another panel isn't silent. The panel counts again as soon as it's heard.
- When it hears a panel while every panel is silent, its wait for each of the others starts afresh,
  and has to outlast both `--panel-wait` and that one's timeout. One that it has already gone on
  without stays out until it's heard.
- Whether to wait for a panel is settled when a picture is assembled. A piece that arrives before
  then is used, and a picture that's still queued when the panel is heard again waits for it again.
- A panel that the manager has gone on without is no excuse for an assembler that stores nothing.
- For a panel that it has never heard, a manager counts `--panel-wait` from its own start, which is
  0s for the first.
- A restarted manager waits for every panel again. So does an assembler, as soon as it hears from
  that manager.
- Once a round is due, a silent panel pauses the instrument whatever `--panel-wait` is. The manager
  still goes on without it, so that the retakes that were already exposed are stored.
- If every planned frame is exposed, a restarted manager that hasn't heard from storage doesn't ask
  the instrument to run without a panel, since a round may be due.
- Cutting a link that carries no messages, such as one between two panels, changes nothing. No cut
  stops the instrument from triggering the panels.
- A full panel loses its newest piece. A panel that crashes loses its buffer and the exposures that
  it's down for, but a piece that still reaches storage isn't listed as missing in the summary.
- A panel may send along a stale route until it hears of the new one. The assembler discards those
  pieces, but the panel keeps them and sends them again.
- A restarted manager routes and places nothing until it has heard from storage, and each assembler
  has answered its roll call or gone silent. It skips what storage says in its first `--jitter`.
- It then keeps each unfinished group where it's reserved, even if another assembler is less busy,
  and logs it as routed. The group counts against that assembler's space. Of two reservations for a
  group, the one that was asked for later stands, even if it's first heard of after the timeout. One
  for a wholly stored group is given up.
- An assembler that it hasn't heard gives up nothing. After the timeout, its groups are placed
  elsewhere, with no "taken back" line, since the manager doesn't know that it had them. When it
  speaks again, it gives up those that are placed elsewhere or finished, and keeps the rest.
- A redirected group takes the space of a newer one if there's no other room.
- A failed assembler keeps its groups if no other is alive. One that was stuck gets no groups for a
  while, which is about 3s with the default options once frames are being stored. If all are out of
  action, the one that has rested longest is tried next.
- The manager never uses a timeout below `--heartbeat` plus `--jitter`, since a healthy node can go
  unheard for that long. A node's first timeout counts from the manager's start, or from `--delay`
  into the run if that's later.
- When a silent node speaks again, its timeout doubles. So does the time that an assembler gets to
  store a frame, whenever it's found stuck, but four times at most, which makes about 3.6s with the
  default options. Both go back to normal when the next frame is stored, and can then double again.
- A frame that every panel has lost is stored as an empty picture, which takes no assembly time.
- The instrument stops only when it's asked to, so panels can overflow while the manager is down or
  can't reach it. A pause skips no frame numbers.
- A run is given up if it exposes and stores nothing for `--give-up`, on top of a frame's time and
  the time that the manager takes to try each assembler twice, unless a current fault has an end.
  The summary then lists what's unfinished, and which of those pieces each panel still holds.
  That can happen just because the network is very lossy, as with `--loss 99`.
- `--panel-wait` is added to that time. Nor is a run given up while the manager is waiting to go on
  without a panel, or within `--give-up` of its doing so. The wait for a dead panel still counts
  when lost messages make the working ones look silent, until they've gone unheard for as long as a
  run may be stuck.
- A run is also given up after 10^12 simulated seconds, where the clock ends.
- A round of retakes is due once storage has every planned frame and all of any earlier round. It
  retakes each planned frame with no complete picture, lowest first, under the next frame numbers.
  The run ends when there are none, or after `--retakes` rounds.
- Until the first round is due, the log is the same as with `--retakes 0`.
- The manager asks for a round as soon as it hears that it's due, and a restarted one logs that
  again. A request that arrives at the very time of a pulse is in time for it.
- A short group that had finished is placed and routed anew if a retake falls in it. A restarted
  manager that finds it still reserved keeps it there.
- A pause that stands when a round's request arrives holds back its first exposure, whatever
  `--pause-lag` is. The manager goes by each panel's latest status, as for any pause.
- A panel that a restarted manager has yet to hear also holds a round back. That's logged as a pause
  only once the panel has gone silent. The request is logged at once, but leaves only when each
  panel is heard or a pause is asked for.
- Until a restarted manager hears from storage, it pauses the first round only once a panel has
  reported one of its exposures.
- If a run is given up, "Exposures not taken" counts the retakes that were due and not exposed, even
  if the manager never asked for them.
