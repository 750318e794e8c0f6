# Reviews

## 2027-01-08, at 8dbac71: no bug found

### What was tried
- Read all of the program, with its claims, against SPEC.md, README.md, NOTES.md and the ticket on
  `--panel-wait`.
- 30,000 random runs of the built program that ought to finish, each checked by a separate script
  that reads the log. They mixed dead and cut-off panels, failed assemblers, restarts, retakes, up
  to 30% loss, delays above the timeout, buffers of one piece and `--give-up 1ms`. Every planned
  frame was stored once, no retake was needless, and the summary's pictures, its missing pieces and
  the exit code agreed with the log. Where no messages were lost, no healthy panel was left out.
- 12,000 more with faults of any kind that never end, and up to 99% loss. All ended without a panic,
  and each piece of an unfinished picture was listed once, as held or as missing.
- Odd options: no frames, `nan`, negative and tiny times, an empty list and sizes of 2^56.
- Large runs: a million frames (10 s), 1,000 panels, 300 assemblers, groups of 50,000, 20,000 rounds
  of retakes and 500 faults (each under 5 s).

### For the owner to decide
None of these counts as a bug, but each could hurt a user. Every lost piece is listed.

1. **Moving a group can throw away the only copy of a piece.** README.md says so.
   `--frames 8 --rate 1000 --jitter 0s --fault stall:assembler0@0s..300ms --fault crash:panel0@30ms..40ms`
   stores all 8 pictures without panel0, though assembler0 had every piece and works again 60 ms
   after its group is taken back. `--retakes 1` recovers them.
2. **Nothing stops the instrument while the manager is down.** NOTES.md says so.
   `--frames 300 --fault crash:manager@100ms..2s` loses frames 64-201 on every panel.
3. **`--panel-wait` helps only with a panel that the manager can't hear.** With `--panel-wait 1s`,
   `--fault cut:storage/panel1@100ms` is given up with 70 of 100 exposures not taken, and
   `--assemblers 32 --fault cut:panel1/assembler0@100ms` with 65. The other way round, a panel that
   only the manager can't hear gets no new routes, so its good pieces go unused:
   `--frames 400 --panel-wait 1s --fault cut:manager/panel1@100ms` lists 368 as not waited for. That
   cause is the first open question in NOTES.md.
4. **The manager's own outage counts as a wait for the panels.** When its cut ends, one lost status
   is enough for it to go on without a healthy panel at once, as the ticket's rule says. With
   `--loss 5 --panel-wait 1s --fault cut:manager@200ms..2s`, 39 of the seeds 1 to 200 do that. None
   of them lost a piece by it.
5. **For a panel that's dead from the start, the wait counts from `--delay`, not from 0s.**
   `--frames 10 --panel-wait 300ms --delay 50ms --jitter 0s --fault crash:panel1@0s` goes on without
   it at 0.36s. Counting from the manager's start would give 0.32s, which is what adding
   `--fault crash:manager@0s..1ms` gives. NOTES.md has this rule for timeouts, but not for the wait.
6. **A long wait takes real time,** since idle time is simulated, as README.md says.
   `--panel-wait 24h --fault crash:panel1@500ms` takes 34 s, and a wait of 1h takes 2 s.
7. **`--panels` has no upper limit.** `--panels 100000000000` runs out of memory and exits with 102,
   where a wrong option exits with 2.

## 2027-01-08, at ff3402b: one bug, of speed

### Bug: a run takes minutes when many assemblers are all full
**Input.** Ten turns of a large detector, whose 100 assemblers can't quite keep up. It has no faults.

    tmp/main -q --frames 36000 --rate 2000 --panels 60 --panel-buffer 8192 --assembly-rate 15 \
      --assemblers $(yes 32 | head -100 | paste -sd,)

**The right answer** is its summary in under a minute. Nodes that fill up are what SPEC.md is about.
With assemblers of 80 frames, which don't fill up, the same pictures are stored by the same simulated
time in 50 s. With the same total space and speed in two assemblers
(`--assemblers 1600,1600 --assembly-rate 750`), the run takes 27 s. The owner has allowed a backlog
of thousands of groups to be slow, and README.md gives about 2 ms a frame at 9,000. Here the pause
keeps the backlog under 800 groups.

**What it did.** It printed the right summary after 236 s, which is 6.5 ms a frame. Those three runs
were timed one at a time. A backlog of under 400 groups shows it too: on a busier machine,
`--frames 100000 --rate 4000 --panels 32 --panel-buffer 4096` took 215 s with 64 assemblers of 32
frames, and 51 s with 64 of 64. The build from before `--panel-wait` is slow in the same way.

### What else was tried
I found no wrong answer, unlisted loss or panic.
- 12,000 random setups without `--panel-wait` printed exactly what the build at ce45f61 does, and a
  million frames take as long, as the ticket requires.
- The same setups, half with `--panel-wait`, gave the same summary with `--quiet`, with their faults
  reversed and given twice, and with each fault split into two that touch. Those with no jitter gave
  the same events with every time stretched 1,000 times.
- They all stored every frame with all but one assembler open to a fault that never ends, including
  a cut to just storage, the manager or one panel. With `--panel-wait`, panels died for good too.
- Odd spellings of faults, and repeated options.

### For the owner to decide
These follow the written rules, and every lost piece is listed.

8. **Case 4 above can spoil good pictures.** With `--frames 50 --loss 20 --panel-wait 1s --fault
   cut:manager@200ms..2s`, 33 of the seeds 1 to 200 store a picture without a healthy panel's piece.
   Seed 9 spoils frame 23, and completes all 50 without `--panel-wait`. Jitter can do the same in
   place of loss, as with `--jitter 40ms --seed 2`.
9. **An assembler that's stalled for good can cost frames each time that it's tried again.**
   `--frames 3600 --group 32 --assemblers 64,64,64 --assembly-rate 200 --rate 200 --pause-lag 60ms
   --fault stall:assembler0@0s` loses four frames every 3 s, 24 in all. A crash in its place loses
   none.
10. **Recovery from a long stall is slow.** With `--fault stall:assembler0@0s..600s --fault
    stall:assembler1@0s --fault stall:assembler2@0s`, assembler0 works again for 103 s before it
    stores a frame.
11. **A blind panel counts as a working one.** `--retakes 50 --fault blind:panel0@0s` spends 5,000
    retakes on the crystal and recovers nothing. `--panels 2 --panel-wait 1s --fault blind:panel0@0s
    --fault crash:panel1@0s` resumes the instrument, and stores 100 empty pictures.
