# Notes

## Open questions
- **Where are pictures stored?** The spec doesn't say. Here all assemblers write to one storage
  node, whose confirmation is what lets a panel drop a piece. It can be cut off, but loses nothing.
- **What becomes of a frame that has lost a piece?** Here the other pieces are stored, as an
  incomplete picture. The exposure isn't taken again.
- **Should a run go on without a panel that stays silent?** Here it doesn't. The panel may still
  hold pieces, so the instrument is paused and those frames wait for it.
- **Should a restarted manager keep the groups where they are?** Here it places them all again, and
  the assemblers discard what they had collected. That spoils the pictures whose panel has crashed
  since it sent its pieces. It could take over the reservations in the assemblers' adverts instead.
- **Should a run be given up just because its network is very lossy?** Here it is, as with
  `--loss 99` and the default `--give-up`. The alternative is a run with no bound on its length.
- **Do backlogs of thousands of groups matter?** Here they're slow (see README.md), because each
  message lists every group in flight. Sending only changes would need acknowledgments.

## Rules that must always hold
1. A picture that's listed as complete has exactly one piece from each panel, all from the same
   exposure.
2. A group goes only to an assembler that has reserved space for it, and no assembler promises more
   space than it has.
3. A running panel keeps each piece in its buffer until storage confirms that frame.
4. Nothing is lost silently. Each piece is stored, still held by its panel, or listed as missing by
   its frame number.
5. No frame is stored twice, however often its group is redirected.
6. Once the faults are over, every frame is stored, as long as one assembler is left.

## Other rules
- Frames, panels and assemblers are numbered from 0. Groups begin at multiples of `--group`, and a
  short or redirected group still reserves a whole group's space.
- An assembler that's smaller than a group is refused.
- Cutting a link that carries no messages, such as one between two panels, changes nothing. No cut
  stops the instrument from triggering the panels.
- A full panel loses its newest piece. A panel that crashes loses its buffer and the exposures that
  it's down for, but a piece that still reaches storage isn't listed as missing in the summary.
- A panel can't know at once that a reservation is gone. An assembler discards the pieces that
  arrive after that, and the panel sends them again.
- A redirected group takes the space of a newer one if there's no other room.
- A failed assembler keeps its groups if no other is alive. One that was stuck gets no groups for a
  while, which is about 3s with the default options once frames are being stored. If all are out of
  action, the one that has rested longest is tried next.
- The manager never uses a timeout below `--heartbeat` plus `--jitter`, since a healthy node can go
  unheard for that long. A node's first timeout counts from the manager's start, or from `--delay`
  into the run if that's later.
- When a silent node speaks again, its timeout doubles. So does the time that an assembler gets to
  store a frame, whenever it's found stuck. Both go back to normal when the next frame is stored.
- A frame that every panel has lost is stored as an empty picture, which takes no assembly time.
- The instrument stops only when it's asked to, so panels can overflow while the manager is down or
  can't reach it. A pause skips no frame numbers.
- A run is given up if it exposes and stores nothing for `--give-up`, on top of a frame's time and
  the time that the manager takes to try each assembler twice, unless a current fault has an end.
  The summary then lists what's unfinished, and which of those pieces each panel still holds.
- A run is also given up after 10^12 simulated seconds, where the clock ends.
