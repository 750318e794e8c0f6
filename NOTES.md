# Notes

## Open questions
- **Where are pictures stored?** The spec doesn't say. Here all assemblers write to one storage
  node, whose confirmation is what lets a panel drop a piece. It can be cut off, but loses nothing.
- **What becomes of a frame that has lost a piece?** Here the other pieces are stored, as an
  incomplete picture. The exposure isn't taken again.
- **Should a run go on without a panel that stays silent?** Here it doesn't. The panel may still
  hold pieces, so the instrument is paused and those frames wait for it.

## Rules that must always hold
1. A picture that's listed as complete has exactly one piece from each panel, all from the same
   exposure.
2. A group goes only to an assembler that has reserved space for it, and no assembler promises more
   space than it has.
3. A running panel keeps each piece in its buffer until storage confirms that frame.
4. Nothing is lost silently. Each piece is stored, still held by its panel, or listed as missing by
   its frame number.
5. No frame is stored twice, however often its group is redirected.
6. Once the faults are over, every frame is stored, as long as one assembler is left.
