# frames

Simulates an X-ray detector whose panels each send their piece of an exposure to the same assembling
computer. You give it frame rates, buffer sizes and faults. It prints a run log of complete
pictures, missing pieces and the pauses that were requested of the instrument.

## Running it

`stet build` writes the program to tmp/main. `--help` lists its options and their defaults, and
`--quiet` prints only the summary. The same options always give the same log. `--panels` can be at
most 10,000.

    $ tmp/main --frames 8 --rate 50 --panels 2 --panel-buffer 4 --group 4 --assemblers 4,4 \
        --pause-lag 40ms --jitter 0s --fault crash:assembler0@50ms..250ms
      0.003000s  frames 0-3 routed to assembler0
      0.003000s  frames 4-7 routed to assembler1
      0.041000s  frame 0 complete, stored by assembler0
      0.050000s  fault crash:assembler0 begins
      0.081000s  manager asks the instrument to pause: panel0 holds 3 pieces
      0.120000s  frame 5 lost by panel0: buffer overflow
      0.120000s  frame 5 lost by panel1: buffer overflow
      0.121000s  frame 4 complete, stored by assembler1
      0.140000s  instrument paused before frame 6
      0.141000s  frame 5 incomplete, stored by assembler1 without panel0, panel1
      0.160000s  frames 1-3 taken back from assembler0: it has gone silent
      0.160000s  frames 6-7 taken back from assembler1: an older group needs the space
      0.162000s  frames 1-3 routed to assembler1
      0.181000s  frame 1 complete, stored by assembler1
      0.201000s  frame 2 complete, stored by assembler1
      0.221000s  manager asks the instrument to run
      0.221000s  frame 3 complete, stored by assembler1
      0.224000s  frames 6-7 routed to assembler1
      0.240000s  instrument resumed at frame 6
      0.250000s  fault crash:assembler0 ends
      0.261000s  frame 6 complete, stored by assembler1
      0.281000s  frame 7 complete, stored by assembler1
    Run ended at 0.281000s.
    Complete pictures: 7 (frames 0-4, 6-7)
    Incomplete pictures: 1 (frame 5)
    Missing pieces: 2
      panel0, buffer overflow: frame 5
      panel1, buffer overflow: frame 5
    Pauses requested: 1
      0.081000s to 0.221000s: panel0 holds 3 pieces

It exits with 0 if every planned frame has a complete picture, its own or a retake's, with 1 if not,
and with 2 for a wrong option.

`--loss`, `--duplicates`, `--delay` and `--jitter` set the network's quality. Repeat `--fault` for
anything worse. A fault with no end time lasts for good. The nodes are `instrument`, `manager`,
`storage`, `panel0` and up, and `assembler0` and up.

| Fault | What happens |
|-|-|
| `crash:assembler1@200ms..1s` | An assembler, a panel or the manager loses its memory, and restarts at the end |
| `cut:storage@200ms..1s` | Any node is cut off from the network |
| `cut:panel0/assembler1@200ms` | One link is down, both ways |
| `stall:assembler0@200ms` | An assembler answers messages, but assembles nothing |
| `blind:panel2@200ms..230ms` | A panel fails to read out its exposures |

## Retakes

`--retakes N` allows up to N rounds of retakes. A round is due once storage has every frame so far.
It exposes each planned frame that has no complete picture again, lowest first, under the next frame
numbers. The spoiled pictures stay stored and listed. Until the first round is due, the log is the
same as without the option.

    $ tmp/main --frames 4 --rate 10 --jitter 0s --retakes 1 --fault blind:panel1@150ms..350ms
      ...
      0.422000s  manager asks for a retake of frames 1-2
      0.424000s  frames 4-5 routed to assembler0
      0.500000s  frame 4 is a retake of frame 1
      ...
    Retakes: 2
      round 1: frames 1-2 as frames 4-5
    Recovered: 2 (frames 1-2)
    Still lacking: 0

"Retakes" and the rounds show only what was exposed. "Recovered" lists the planned frames that have
a complete retake, and "Still lacking" those with no complete picture, even if they're unfinished or
were never exposed. The summary's other lines list retakes under their own frame numbers.

## Going on without a panel

A silent panel keeps the instrument paused for good, unless you give `--panel-wait TIME`. The
manager then goes on without a panel that's silent and has gone unheard for longer than TIME, as
long as another isn't silent. The assemblers stop waiting for it, but use any piece of it that they
have. The panel counts again as soon as the manager hears it.

If every panel is silent, it may be the manager that's cut off. So when it next hears one, its wait
for each of the others starts afresh, and has to outlast both TIME and that panel's timeout.

    $ tmp/main --frames 7 --panels 2 --rate 10 --jitter 0s --panel-wait 300ms \
        --fault cut:panel1@250ms..730ms
      ...
      0.560000s  manager goes on without panel1
      0.560000s  manager asks the instrument to run
      0.581000s  frame 2 incomplete, stored by assembler0 without panel1
      ...
      0.741000s  manager hears panel1 again
      0.821000s  frame 5 complete, stored by assembler0
      ...
    Missing pieces: 3
      panel1, not waited for: frames 2-4

"Not waited for" lists the pieces that a panel still had when their pictures were stored without
them. Retakes would be wasted without the panel, so its silence still pauses those. For a panel that
it has never heard, a manager counts TIME from its own start or restart. TIME is added to
`--give-up`.

## The nodes' rules

Each node is a module in src/ that sees only its own state and the messages of src/protocol.stet.
src/simulation.stet runs them on a simulated clock and network.

- The **instrument** numbers its exposures and triggers all the panels. It pauses when it's asked
  to, after a lag. It takes each round once, and doesn't begin one while a pause stands.
- The **manager** offers each upcoming group to the least busy assembler whose advertised space has
  room, and tells the panels only once that space is reserved. It takes unfinished groups back from
  an assembler that goes silent or stores nothing. It asks for a pause when a panel is filling up or
  has gone silent. It saves nothing, so after a restart it calls the roll of the assemblers, and
  keeps each unfinished group where it's reserved. It asks the instrument for each round that's due.
  It tells the assemblers which panels it has gone on without.
- A **panel** sends each piece where its group is routed, and again if it's asked to or the route
  changes. It keeps the piece until storage confirms the frame.
- An **assembler** reserves space for whole groups. It writes a picture once every panel has sent
  its piece or said that it has none, apart from those that the manager has gone on without.
- **Storage** keeps the first picture of each frame, and tells the others which frames it has, and
  which round of retakes is due.

A restart of the manager doesn't by itself discard any pieces, but moving a group does. A group is
taken back, whether or not it was kept across a restart, if its assembler goes silent or stores
nothing, or an older group needs the space. If a panel has crashed since it sent its piece, that can
discard the only copy, and the picture is then stored incomplete.

## What's proved and what's tested

Each proof is about one step of one node, whatever it has been sent before. None covers a step that
panics, as a node does if it's given another kind of node's message. Most of them limit what a node
may do, and these jobs that they rest on are only tested:

- that an assembler takes in each piece that reaches it, even from a panel that it isn't waiting for
- that the manager does place groups, and that the other nodes do send their pieces, statuses,
  pictures and confirmations
- how long a node may go unheard before it counts as silent
- handing the options to the nodes, printing the log, and the exit code

These rules are proved:

- **Pictures.** A picture that counts as complete has one piece in each panel's place, all with its
  own frame number.
- **Assemblers** never reserve more space than they have, hold pieces only of reserved groups, and
  advertise just what they've reserved. Space stays reserved until a newer request leaves its group
  out. A piece that they've taken in stays until then, or until storage confirms the frame. After a
  new manager's roll call, an earlier manager can't change what's reserved.
- **Assembly.** For each panel, a written picture has the answer that was taken in from it for that
  frame: its piece, or word that it has none. An assembler does without an answer only if the
  newest message that it had from the manager at assembly said to go on without that panel.
- **Routes.** The manager routes a group to an assembler only if that one's newest advert has the
  space reserved, in answer to that very request. At each heartbeat, it sends all such routes to
  every panel.
- **Restarts.** A new manager takes over an assembler's groups only from an answer to its own roll
  call. It keeps each group in the answer, unless it knows that it's finished or that it was asked
  for later somewhere else, and it adds no other. It asks for space only at an assembler that it has
  marked as taken over, and each request names every group that's placed there. When the takeover
  happens, and that kept groups then stay, are only tested.
- **Panels** follow the newest routes that they've been sent. They answer for a frame only along its
  group's route, and for a retake only along a route that was sent for its round or a later one.
  They never call a piece lost while they have it, and their status gives the true number of pieces.
  A running panel drops a piece only when storage confirms its frame. It keeps a new piece if
  there's room, and holds none that it didn't read out. An overflow, a failed readout and each piece
  that's in the buffer at a crash are logged by frame number.
- **Storage** confirms exactly the frames that it has. A write adds just its own frame, and a second
  write of that frame stores nothing.
- **Pauses.** The manager decides at each new status, new round and heartbeat, and a panel's late
  status never replaces a newer one. It decides on a pause if a panel is silent or at `--pause-at`,
  unless it has heard that no exposure is left to take. It changes back only when no panel is silent
  or above `--resume-at`. A panel that it has gone on without counts for neither, until the manager
  knows that a round is due, or can't rule that out after a restart. It sends its decision at each
  heartbeat.
- **The instrument** obeys the newest decision that reaches it, takes no exposure once a pause's lag
  is over, and skips no frame number. A pause that stands when a round arrives has no lag.
- **Going on without a panel.** A manager or an assembler starts out waiting for every panel. The
  manager goes on without one only at a heartbeat, and just if `--panel-wait` is given, that panel
  is silent, another isn't, and it has gone unheard for longer than both the wait and its timeout.
  That counts from the manager's start, and afresh each time that it hears a panel while every one
  is silent. The panel counts again at its next new status. Each message that the manager sends an
  assembler names exactly the panels that it's going without. That it sends those at once is only
  tested, and so is that a panel's silence ends only when it's heard.
- **Retakes.** Storage makes a round due only once it has every earlier frame, and within
  `--retakes`. The round has exactly the planned frames whose pictures in the round before were
  stored incomplete, each once and lowest first. The manager passes on only a round that storage
  told it of. The instrument takes up only a round that's newer than its last, and logs which
  planned frame each retake is of. That a whole run has no needless exposure, and that every round
  gets done, are only tested.
- **The summary** has each piece that was logged as lost on the line for its panel and cause, unless
  its frame was stored already or a picture has since been stored with that piece. Any other piece
  that a stored picture lacks is listed as not waited for. Each piece that a panel still holds, of a
  frame that storage lacks, is on that panel's line. A frame is recovered just if an exposure that
  was logged as its retake has a complete picture. A planned frame is lacking just if it was never
  exposed, or is neither complete nor recovered. Printing a set of frames as `0-7, 9` is only
  tested, and so are the counts and the lists of incomplete pictures, unfinished pictures and
  pauses.

The whole system is only tested. That includes carrying messages between the nodes, passing events
to the summary, and that every frame is stored in the end. Runs with random sizes, networks, faults,
heartbeats, timeouts, pause levels and retakes are checked against the rules in NOTES.md at every
step, and some have faults that never end. After each event, the summary is compared with an
independent account. These runs also check the pixels in each stored picture, that an assembler
gives up an unfinished group only after a recall, a silence or its own crash, and that with no
faults or lost messages a full panel stops the instrument in time and no assembler is blamed. They
lose up to 40% of messages. A run that loses nearly all of them may be given up, or need a longer
`--give-up`.

Other random runs lose no messages. They check that `--timeout` changes nothing if there's no fault,
that a healthy assembler isn't blamed for the others' faults, that every assembler works again soon
after an outage, even if it's the only one to recover, that a run isn't given up while there's a
working assembler left to try, and that restarts of the manager alone move no group and discard no
piece.

More runs put their faults and restarts on the rounds of retakes, and compare each round with a slow
model's. Others check that `--retakes` changes nothing until the first round is due.

Runs with `--panel-wait` have panels die or be cut off, for a while or for good. They check that
every planned frame is stored, that the manager goes on without a panel only after a real silence,
that no assembler is blamed for it, and that the option changes nothing until then. Some lose
messages throughout the wait, and some take every panel away at once. The manager's waits are also
compared with a slow model, which counts no time in which every panel is silent.

The timing of redirects, the growth of timeouts and the log's wording are tested by examples.
Indexes and arithmetic that the compiler couldn't prove safe are checked at run time.

A million frames with the default options take 5 to 10 seconds, and a retake costs about as much as
a planned frame. The manager's messages list every group in flight, so each frame's cost grows with
the backlog, to about 2 ms at 9,000 groups. Idle time is simulated too, tick by tick: 100 frames at
`--rate 1 --assembly-rate 1000000` take 7 s. 100 frames from 10,000 panels take about 35 s. A script
checks that assemblers that are all full take at most twice as long as ones with room to spare.
