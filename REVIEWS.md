# Reviews

## 2027-01-08, at 8dbac71: no bug found

### What was tried
- Read all of the program, with its claims, against SPEC.md, README.md, NOTES.md and the ticket on
  `--panel-wait`.
- 30,000 random runs of the built program that ought to finish, each checked by a separate script
  that reads the log. They mixed dead and cut-off panels, failed assemblers, restarts, retakes, up
  to 30% loss, delays above the timeout, buffers of one piece and `--give-up 1ms`. Every planned
  frame was stored once, no retake was needless, and the summary's pictures, its missing pieces and
  the exit code agreed with the log. Where no messages were lost, no healthy panel was left out.
- 12,000 more with faults of any kind that never end, and up to 99% loss. All ended without a panic,
  and each piece of an unfinished picture was listed once, as held or as missing.
- Odd options: no frames, `nan`, negative and tiny times, an empty list and sizes of 2^56.
- Large runs: a million frames (10 s), 1,000 panels, 300 assemblers, groups of 50,000, 20,000 rounds
  of retakes and 500 faults (each under 5 s).

### For the owner to decide
None of these counts as a bug, but each could hurt a user. Every lost piece is listed.

1. **Moving a group can throw away the only copy of a piece.** README.md says so.
   `--frames 8 --rate 1000 --jitter 0s --fault stall:assembler0@0s..300ms --fault crash:panel0@30ms..40ms`
   stores all 8 pictures without panel0, though assembler0 had every piece and works again 60 ms
   after its group is taken back. `--retakes 1` recovers them.
2. **Nothing stops the instrument while the manager is down.** NOTES.md says so.
   `--frames 300 --fault crash:manager@100ms..2s` loses frames 64-201 on every panel.
3. **`--panel-wait` helps only with a panel that the manager can't hear.** With `--panel-wait 1s`,
   `--fault cut:storage/panel1@100ms` is given up with 70 of 100 exposures not taken, and
   `--assemblers 32 --fault cut:panel1/assembler0@100ms` with 65. The other way round, a panel that
   only the manager can't hear gets no new routes, so its good pieces go unused:
   `--frames 400 --panel-wait 1s --fault cut:manager/panel1@100ms` lists 368 as not waited for. That
   cause is the first open question in NOTES.md.
4. **The manager's own outage counts as a wait for the panels.** When its cut ends, one lost status
   is enough for it to go on without a healthy panel at once, as the ticket's rule says. With
   `--loss 5 --panel-wait 1s --fault cut:manager@200ms..2s`, 39 of the seeds 1 to 200 do that. None
   of them lost a piece by it.
5. **For a panel that's dead from the start, the wait counts from `--delay`, not from 0s.**
   `--frames 10 --panel-wait 300ms --delay 50ms --jitter 0s --fault crash:panel1@0s` goes on without
   it at 0.36s. Counting from the manager's start would give 0.32s, which is what adding
   `--fault crash:manager@0s..1ms` gives. NOTES.md has this rule for timeouts, but not for the wait.
6. **A long wait takes real time,** since idle time is simulated, as README.md says.
   `--panel-wait 24h --fault crash:panel1@500ms` takes 34 s, and a wait of 1h takes 2 s.
7. **`--panels` has no upper limit.** `--panels 100000000000` runs out of memory and exits with 102,
   where a wrong option exits with 2.
