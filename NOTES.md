# Notes

## Rules that must always hold
1. A picture that's listed as complete has exactly one piece from each panel, all from the same
   exposure.
2. A group goes only to an assembler that has reserved space for it, and no assembler promises more
   space than it has, before or after a restart.
3. A running panel keeps each piece in its buffer until storage confirms that frame.
4. Nothing is lost silently. Each piece is stored, still held by its panel, or listed as missing by
   its frame number.
5. No frame is stored twice, however often its group is redirected.
6. Once the faults are over, and as long as one assembler is left, every exposure is stored, also on
   a lossy network, and every planned frame has a complete picture or `--retakes` retakes.
7. A manager's restart never, by itself, makes a working assembler that it can hear discard a piece
   of a group that was last placed there.
8. A planned frame is retaken only if all its pictures so far are stored incomplete, and just once
   in a round, whatever messages are lost, repeated or late, and however often the manager restarts.
9. A frame is listed as recovered only if storage has a complete picture that was exposed as a
   retake of that very frame.
10. With `--panel-wait`, panels that die for good don't keep any planned frame from being exposed
    and stored, as long as one panel and the other nodes work.
11. An assembler stops waiting for a panel only if the manager has gone on without it.
12. Time during which the manager found every panel silent never counts toward going on without one.

## Other rules

### Groups and pieces
- Groups begin at multiples of `--group`, and a short or redirected group still reserves a whole
  group's space. A redirected group takes the space of a newer one if there's no other room.
- A full panel loses its newest piece. A panel that crashes loses its buffer and the exposures that
  it's down for, but a piece that still reaches storage isn't listed as missing. A frame that every
  panel has lost is stored as an empty picture, which takes no assembly time.
- A panel may send along a stale route until it hears of the new one, and then sends again.
- Storage loses nothing, and keeps the first picture of each frame. No cut stops the instrument from
  triggering the panels, and cutting a link that carries no messages changes nothing.

### Silent and stuck nodes
- A timeout is never below `--heartbeat` plus `--jitter`. A node's first one counts from the
  manager's start, or from `--delay` into the run if that's later.
- When a silent node speaks again, its timeout doubles. So does the time that an assembler gets to
  store a frame, whenever it's found stuck, but four times at most, which makes about 3.6s with the
  default options. Both go back to normal when the next frame is stored, and can then double again.
- A failed assembler keeps its groups if no other is alive. One that was stuck gets no groups for a
  while, which is about 3s with the default options once frames are being stored. If all are out of
  action, the one that has rested longest is tried next.

### The wait for a panel
- The manager goes on without a panel at the first heartbeat after both `--panel-wait` and that
  panel's timeout have passed. They count from the latest of the manager's start, its last hearing
  that panel, and its last hearing any panel while all were silent. A panel that's out stays out
  until it's heard or the manager restarts.
- Whether to wait for a panel is settled when a picture is assembled, by the newest word that the
  assembler has from a manager. A panel that's out is no excuse for storing nothing.
- The manager goes on without a panel during a round too, so that the retakes that were already
  exposed are stored.

### Restarts of the manager
- A restarted manager routes and places nothing until it has heard from storage, and each assembler
  has answered its roll call or gone silent. It skips what storage says in its first `--jitter`.
- It then keeps each unfinished group where it's reserved, even if another assembler is less busy,
  logs it as routed, and treats it like any other. Of two reservations for a group, the one that was
  asked for later stands, however late it's heard of. One for a wholly stored group is given up.
- The groups of an assembler that stays silent are placed elsewhere, with no "taken back" line. When
  it speaks again, it gives up those that are placed elsewhere or finished, and keeps the rest.
- A restarted manager logs its request for a round again, at once, but sends it only when each panel
  is heard or a pause is asked for. An unheard panel is logged as a pause only once it's silent.
- If every planned frame is exposed, a round may be due. So until it hears from storage, it doesn't
  ask the instrument to run without a panel, and it pauses the first round only once a panel has
  reported one of its exposures.

### Retakes
- The manager asks for a round as soon as it hears that it's due. A request that arrives at the very
  time of an exposure is in time for it. A pause that stands when it arrives holds the round back,
  whatever `--pause-lag` is.
- A short group that had finished is placed and routed anew if a retake falls in it. A restarted
  manager that finds it still reserved keeps it there.

### Giving up
- A run is given up if it exposes and stores nothing for `--give-up`, on top of a frame's time,
  `--panel-wait` and the time that the manager takes to try each assembler twice. "Exposures not
  taken" then includes the retakes that were due, even if the manager never asked for them.
- It isn't given up during a fault that has an end, while the manager is waiting to go on without a
  panel, or within `--give-up` after either. The wait for a dead panel still counts when lost
  messages make the working ones look silent, until they've gone unheard for as long as a run may be
  stuck.
- Any run is given up after 10^12 simulated seconds, where the clock ends.
