# frames

This program simulates how the pictures of an X-ray detector are put together and stored. You give
it frame rates, buffer sizes and faults. It prints a log that shows which pictures are complete,
which pieces went missing, and when the instrument had to pause.

## What it simulates

The **instrument** takes exposures at a steady rate, and each exposure is a numbered **frame**. The
detector is made of several **panels**, and each panel reads out its own **piece** of every frame.
An **assembler** is a computer that joins a frame's pieces into a **picture**, and writes it to
**storage**. A picture is complete if it has a piece from every panel. One that has lost a piece is
still stored, as incomplete.

Neighboring frames make up a **group**, and a whole group goes to one assembler. The **manager**
offers each group to the least busy assembler that has room. Once the space is reserved, it
**routes** the group, which means that it tells the panels to send their pieces there. A panel keeps
each piece in its buffer until storage confirms the frame, so that it can send it again.

These nodes talk over a simulated network, and repeat themselves at a regular **heartbeat**. A node
that the manager hasn't heard within a timeout is **silent**. If an assembler goes silent or stores
nothing, the manager takes its groups back and routes them elsewhere. If a panel is filling up or is
silent, the manager asks the instrument to pause.

## A first run

Run `stet build`, which writes the program to tmp/main. This run takes five frames at ten a second,
in groups of two. `--jitter 0s` makes every message take the same time.

    $ tmp/main --frames 5 --group 2 --rate 10 --jitter 0s
      0.003000s  frames 0-1 routed to assembler0
      0.003000s  frames 2-3 routed to assembler1
      0.003000s  frame 4 routed to assembler2
      0.121000s  frame 0 complete, stored by assembler0
      0.221000s  frame 1 complete, stored by assembler0
      0.321000s  frame 2 complete, stored by assembler1
      0.421000s  frame 3 complete, stored by assembler1
      0.521000s  frame 4 complete, stored by assembler2
    Run ended at 0.521000s.
    Complete pictures: 5 (frames 0-4)
    Incomplete pictures: 0
    Missing pieces: 0
    Pauses requested: 0

Each indented line is an event, with its simulated time. Frames, panels and assemblers are numbered
from 0. Here the manager first routes three groups, and each picture is then stored soon after its
exposure. The summary begins at "Run ended". When there are missing pieces, it lists them by panel,
cause and frame, and it gives the times and the reason of each pause.

The program exits with 0 if every frame that you asked for has a complete picture, with 1 if not,
and with 2 for a wrong option. The same options always give the same log. `--quiet` or `-q` prints
only the summary, and `--help` lists all the options with their defaults.

## Adding faults

`--loss`, `--duplicates`, `--delay` and `--jitter` set the network's quality, and `--seed` decides
its luck. Give `--fault`, as often as you like, for anything worse. A fault with no end time lasts
for good. The nodes are `instrument`, `manager`, `storage`, `panel0` and up, and `assembler0` and
up.

| Fault | What happens |
|-|-|
| `crash:assembler1@200ms..1s` | An assembler, a panel or the manager loses its memory, and restarts at the end. |
| `cut:storage@200ms..1s` | Any node is cut off from the network. |
| `cut:panel0/assembler1@200ms` | One link is down, both ways. |
| `stall:assembler0@200ms` | An assembler answers messages, but assembles nothing. |
| `blind:panel2@200ms..230ms` | A panel fails to read out its exposures. |

Here one panel can't reach assembler0, so the manager moves the group, and nothing is lost.

    $ tmp/main --frames 2 --panels 2 --rate 10 --jitter 0s --fault cut:panel1/assembler0@0s
      0.000000s  fault cut:panel1/assembler0 begins
      0.003000s  frames 0-1 routed to assembler0
      0.340000s  frames 0-1 taken back from assembler0: it is storing nothing
      0.342000s  frames 0-1 routed to assembler1
      0.361000s  frame 0 complete, stored by assembler1
      0.381000s  frame 1 complete, stored by assembler1
    Run ended at 0.381000s.
    Complete pictures: 2 (frames 0-1)
    Incomplete pictures: 0
    Missing pieces: 0
    Pauses requested: 0

A run that's stuck is given up after `--give-up`, on top of the time that the nodes may need to
recover. Its summary then also lists the unfinished pictures and the pieces of them that each panel
still holds, and counts the exposures that weren't taken.

## Retakes

`--retakes N` allows up to N rounds of retakes. A round is due once storage has every frame so far.
Each of the planned frames that has no complete picture is then exposed again, lowest first, under
the next frame numbers. The spoiled pictures stay stored and listed. Until the first round is due,
the log is the same as without the option.

    $ tmp/main -q --frames 4 --rate 10 --jitter 0s --retakes 1 --fault blind:panel1@150ms..350ms
    Run ended at 0.621000s.
    Complete pictures: 4 (frames 0, 3-5)
    Incomplete pictures: 2 (frames 1-2)
    Missing pieces: 2
      panel1, failed readout: frames 1-2
    Pauses requested: 0
    Retakes: 2
      round 1: frames 1-2 as frames 4-5
    Recovered: 2 (frames 1-2)
    Still lacking: 0

"Retakes" and the rounds show only what was exposed. "Recovered" lists the planned frames that have
a complete retake, which is as good as their own picture for the exit code. "Still lacking" lists
those with no complete picture, even if they're unfinished or were never exposed. The other lines
list retakes under their own frame numbers.

## Going on without a panel

A silent panel keeps the instrument paused for good, unless you give `--panel-wait TIME`. The
manager then goes on without a panel that's silent and has gone unheard for longer than TIME, as
long as another isn't silent. The assemblers stop waiting for it, but use any piece of it that they
have. The panel counts again as soon as the manager hears it. Retakes would be wasted without the
panel, so its silence still pauses those.

    $ tmp/main -q --frames 7 --panels 2 --rate 10 --jitter 0s --panel-wait 300ms \
        --fault cut:panel1@250ms..730ms
    Run ended at 0.921000s.
    Complete pictures: 4 (frames 0-1, 5-6)
    Incomplete pictures: 3 (frames 2-4)
    Missing pieces: 3
      panel1, not waited for: frames 2-4
    Pauses requested: 1
      0.360000s to 0.560000s: panel1 has gone silent

"Not waited for" lists the pieces that a panel still had when their pictures were stored without
them.

## Limits

- There can be at most 10,000 panels, and each assembler has to hold at least one group.
- The instrument stops only when it's asked to, and takes `--pause-lag` to do so. Panels can
  overflow during that lag, or while the manager is down or can't reach the instrument.
- Moving a group discards the pieces that its assembler had. If a panel has crashed since it sent
  one of them, that was the only copy, and the picture is stored incomplete.
- A run that loses nearly all its messages may be given up, or need a longer `--give-up`.
- A million frames with the default options take about 10 seconds, and a retake costs about as much
  as a planned frame. A backlog makes each frame slower, to about 2 ms at 9,000 groups. 100 frames
  from 10,000 panels take under a minute.
- Idle time is simulated too, so 100 frames at `--rate 1 --assembly-rate 1000000` take 7 s.

## What's proved

Each proof is about one step of one node, whatever it has been sent before. None covers a step that
panics, as a node does if it's given another kind of node's message.

- A complete picture has exactly one piece from each panel, all with its own frame number.
- The manager routes a group only to an assembler whose newest report has the space reserved.
- An assembler never reserves more space than it has. It keeps a piece that it has taken in until
  the frame is stored or the manager withdraws the group. It writes a picture without hearing from
  a panel only if the manager has told it to.
- A running panel drops a piece only when storage confirms the frame, and sends it only along the
  newest route that it has. Each piece that overflows, fails to be read out or is in the buffer at
  a crash is logged by frame number.
- Storage confirms exactly the frames that it has, and stores no frame twice.
- While it knows of exposures left to take, the manager decides on a pause if a panel is silent or
  reports reaching `--pause-at`, unless it has gone on without that panel. The instrument obeys the
  newest decision that reaches it, exposes nothing once a pause's lag is over, and skips no frame
  number.
- The manager goes on without a panel only if it's silent, another isn't, and `--panel-wait` has
  passed.
- When a restarted manager takes over an assembler, it keeps each group that's reserved there,
  unless it knows that the group is finished or was placed elsewhere later.
- Storage puts exactly the frames that the last round left incomplete in the next round of retakes,
  and makes no more rounds than `--retakes`.
- Going by the events that it's given, the summary lists each missing piece under its panel and
  cause, and has the right frames as recovered and as still lacking.

`stet prove --list-claims` prints the exact claims.

## What's only tested

Everything about a whole run is only tested, including that every frame is stored in the end. The
proofs mostly limit what a node may do, so these are only tested too:

- The manager does place groups, the nodes do send their pieces, reports and pictures, and an
  assembler takes in each piece that reaches it.
- Silences, redirects, takeovers and giving up happen at the right times.
- Groups stay where they are after a restart, and every round of retakes gets done with no needless
  exposure.
- The options reach the nodes, and the events reach the summary. The log's wording, counts and
  ranges of frames are right, as are its lists of incomplete pictures, unfinished pictures and
  pauses, and the exit code.

The tests include runs with random sizes and faults, which lose up to 40% of their messages and are
checked against the rules in NOTES.md at every step. The summary, the retakes and the waits for
panels are compared with slow, independent models. Indexes and arithmetic that the compiler couldn't
prove safe are checked at run time.

## Working on it

Each node is a module in src/ that sees only its own state and the messages of src/protocol.stet.
The manager's jobs each have a file in src/manager/. src/simulation.stet runs the nodes, and
src/give_up.stet says when to give a run up. The random runs are in src/runs/, and the checks that
they make at each step are in src/audit/. NOTES.md has the finer rules. To check a change, run
`stet prove --thorough` and then `stet test --thorough --scripts`.
