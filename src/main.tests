// These tests run the real main on a simulated machine.
import server/scenarios { CommandResult, run_command }

fn with_tool(scene: fn()) { scenarios.run(main, autostart: false, scene) }

// Checks the command's exit code and its whole output.
fn expect_run(arguments: Str, exit_code: u8, log: Str) {
  with_tool(() => {
    expect run_command(arguments) == CommandResult { exit_code, stdout: "{log}\n" }
  })
}

fn expect_refusal(arguments: Str, reason: Str) {
  result = run_command(arguments)
  expect result.exit_code == 2 and result.stdout == ""
  expect result.stderr.contains(reason)
}

// The log and the summary

test "the log shows each group's destination and each picture" with scenarios {
  expect_run("--frames 3 --group 2 --jitter 0s", 0, """
      0.003000s  frames 0-1 routed to assembler0
      0.003000s  frame 2 routed to assembler1
      0.021000s  frame 0 complete, stored by assembler0
      0.041000s  frame 1 complete, stored by assembler0
      0.041000s  frame 2 complete, stored by assembler1
    Run ended at 0.041000s.
    Complete pictures: 3 (frames 0-2)
    Incomplete pictures: 0
    Missing pieces: 0
    Pauses requested: 0
    """)
}

test "groups are shared out among the assemblers" with scenarios {
  expect_run("--frames 5 --group 2 --rate 10 --jitter 0s", 0, """
      0.003000s  frames 0-1 routed to assembler0
      0.003000s  frames 2-3 routed to assembler1
      0.003000s  frame 4 routed to assembler2
      0.121000s  frame 0 complete, stored by assembler0
      0.221000s  frame 1 complete, stored by assembler0
      0.321000s  frame 2 complete, stored by assembler1
      0.421000s  frame 3 complete, stored by assembler1
      0.521000s  frame 4 complete, stored by assembler2
    Run ended at 0.521000s.
    Complete pictures: 5 (frames 0-4)
    Incomplete pictures: 0
    Missing pieces: 0
    Pauses requested: 0
    """)
}

test "a run with no frames ends at once" with scenarios {
  expect_run("--frames 0", 0, """
    Run ended at 0.000000s.
    Complete pictures: 0
    Incomplete pictures: 0
    Missing pieces: 0
    Pauses requested: 0
    """)
}

// All ten exposures are over before the first picture is assembled, so only four fit.
test "an overflow is listed by frame number" with scenarios {
  with_tool(() => {
    result = run_command("-q --frames 10 --rate 1000 --panels 2 --panel-buffer 4")
    expect result.exit_code == 1
    expect result.stdout.contains("""
      Complete pictures: 4 (frames 0-3)
      Incomplete pictures: 6 (frames 4-9)
      Missing pieces: 12
        panel0, buffer overflow: frames 4-9
        panel1, buffer overflow: frames 4-9
      """)
  })
}

// Nothing is stored and the instrument can't be paused, so each panel keeps ten pieces.
test "a run that's given up lists what each panel holds and has lost" with scenarios {
  with_tool(() => {
    result = run_command(
      "-q --frames 12 --panels 3 --panel-buffer 10 --give-up 1s"
        + " --fault cut:storage@0s --fault cut:instrument@0s --fault blind:panel1@30ms..40ms"
    )
    expect result.exit_code == 1
    expect result.stdout.contains("""
      Unfinished pictures: 12 (frames 0-11)
        panel0 still holds frames 0-9
        panel1 still holds frames 0-1, 3-10
        panel2 still holds frames 0-9
      Exposures not taken: 0
      Missing pieces: 6
        panel0, buffer overflow: frames 10-11
        panel1, buffer overflow: frame 11
        panel1, failed readout: frame 2
        panel2, buffer overflow: frames 10-11
      Pauses requested: 1
      """)
  })
}

test "a run that's given up during a pause counts the exposures not taken" with scenarios {
  arguments = "-q --frames 12 --panels 2 --panel-buffer 4 --rate 10 --jitter 0s --give-up 1s"
    + " --fault cut:storage@250ms"
  expect_run(arguments, 1, """
    Run ended at 1.980000s.
    Complete pictures: 2 (frames 0-1)
    Incomplete pictures: 0
    Unfinished pictures: 3 (frames 2-4)
      panel0 still holds frames 2-4
      panel1 still holds frames 2-4
    Exposures not taken: 7
    Missing pieces: 0
    Pauses requested: 1
      0.501000s to the end: panel0 holds 3 pieces
    """)
}

test "one run logs a crash, a pause, an overflow and a redirect" with scenarios {
  arguments = "--frames 8 --rate 50 --panels 2 --panel-buffer 4 --group 4 --assemblers 4,4"
    + " --pause-lag 40ms --jitter 0s --fault crash:assembler0@50ms..250ms"
  expect_run(arguments, 1, """
      0.003000s  frames 0-3 routed to assembler0
      0.003000s  frames 4-7 routed to assembler1
      0.041000s  frame 0 complete, stored by assembler0
      0.050000s  fault crash:assembler0 begins
      0.081000s  manager asks the instrument to pause: panel0 holds 3 pieces
      0.120000s  frame 5 lost by panel0: buffer overflow
      0.120000s  frame 5 lost by panel1: buffer overflow
      0.121000s  frame 4 complete, stored by assembler1
      0.140000s  instrument paused before frame 6
      0.141000s  frame 5 incomplete, stored by assembler1 without panel0, panel1
      0.160000s  frames 1-3 taken back from assembler0: it has gone silent
      0.160000s  frames 6-7 taken back from assembler1: an older group needs the space
      0.162000s  frames 1-3 routed to assembler1
      0.181000s  frame 1 complete, stored by assembler1
      0.201000s  frame 2 complete, stored by assembler1
      0.221000s  manager asks the instrument to run
      0.221000s  frame 3 complete, stored by assembler1
      0.224000s  frames 6-7 routed to assembler1
      0.240000s  instrument resumed at frame 6
      0.250000s  fault crash:assembler0 ends
      0.261000s  frame 6 complete, stored by assembler1
      0.281000s  frame 7 complete, stored by assembler1
    Run ended at 0.281000s.
    Complete pictures: 7 (frames 0-4, 6-7)
    Incomplete pictures: 1 (frame 5)
    Missing pieces: 2
      panel0, buffer overflow: frame 5
      panel1, buffer overflow: frame 5
    Pauses requested: 1
      0.081000s to 0.221000s: panel0 holds 3 pieces
    """)
}

test "a group is taken back from an assembler that one panel can't reach" with scenarios {
  arguments = "--frames 2 --panels 2 --rate 10 --jitter 0s --fault cut:panel1/assembler0@0s"
  expect_run(arguments, 0, """
      0.000000s  fault cut:panel1/assembler0 begins
      0.003000s  frames 0-1 routed to assembler0
      0.340000s  frames 0-1 taken back from assembler0: it is storing nothing
      0.342000s  frames 0-1 routed to assembler1
      0.361000s  frame 0 complete, stored by assembler1
      0.381000s  frame 1 complete, stored by assembler1
    Run ended at 0.381000s.
    Complete pictures: 2 (frames 0-1)
    Incomplete pictures: 0
    Missing pieces: 0
    Pauses requested: 0
    """)
}

test "an assembler stores frames soon after a long stall" with scenarios {
  arguments = "-q --frames 8 --jitter 0s"
    + " --fault stall:assembler0@0s..60s --fault stall:assembler1@0s --fault stall:assembler2@0s"
  expect_run(arguments, 0, """
    Run ended at 64.781000s.
    Complete pictures: 8 (frames 0-7)
    Incomplete pictures: 0
    Missing pieces: 0
    Pauses requested: 0
    """)
}

// Restarts of the manager

test "panels overflow while the manager is down" with scenarios {
  arguments = "--frames 8 --panels 2 --panel-buffer 4 --group 2 --lookahead 0 --rate 10"
    + " --jitter 0s --fault crash:manager@50ms..850ms"
  expect_run(arguments, 1, """
      0.003000s  frames 0-1 routed to assembler0
      0.050000s  fault crash:manager begins
      0.121000s  frame 0 complete, stored by assembler0
      0.221000s  frame 1 complete, stored by assembler0
      0.700000s  frame 6 lost by panel0: buffer overflow
      0.700000s  frame 6 lost by panel1: buffer overflow
      0.800000s  frame 7 lost by panel0: buffer overflow
      0.800000s  frame 7 lost by panel1: buffer overflow
      0.850000s  fault crash:manager ends
      0.864000s  frames 2-3 routed to assembler0
      0.864000s  frames 4-5 routed to assembler1
      0.864000s  frames 6-7 routed to assembler2
      0.881000s  frame 2 complete, stored by assembler0
      0.881000s  frame 4 complete, stored by assembler1
      0.881000s  frame 6 incomplete, stored by assembler2 without panel0, panel1
      0.881000s  frame 7 incomplete, stored by assembler2 without panel0, panel1
      0.901000s  frame 3 complete, stored by assembler0
      0.901000s  frame 5 complete, stored by assembler1
    Run ended at 0.901000s.
    Complete pictures: 6 (frames 0-5)
    Incomplete pictures: 2 (frames 6-7)
    Missing pieces: 4
      panel0, buffer overflow: frames 6-7
      panel1, buffer overflow: frames 6-7
    Pauses requested: 0
    """)
}

// Every exposure is over by 16ms, so the assemblers then have the only copies of panel0's pieces.
const after_panel_crash = "--frames 16 --rate 1000 --jitter 0s --fault crash:panel0@30ms..40ms"

test "a restarted manager spoils no picture that was safe" with scenarios {
  faults = each(
    "crash:manager@50ms..51ms",
    "crash:manager@25ms..70ms",
    "crash:manager@50ms..51ms --fault crash:manager@65ms..90ms",
    "crash:manager@50ms..51ms --fault cut:manager/assembler1@45ms..110ms",
  )
  expect_run("-q {after_panel_crash} --fault {faults}", 0, """
    Run ended at 0.161000s.
    Complete pictures: 16 (frames 0-15)
    Incomplete pictures: 0
    Missing pieces: 0
    Pauses requested: 0
    """)
}

test "a restarted manager logs a route for each group that it keeps" with scenarios {
  with_tool(() => {
    log = run_command("{after_panel_crash} --fault crash:manager@50ms..51ms").stdout
    (_, rest) = log.cut_text("fault crash:manager ends")
    routes = (rest else "").lines().filter(line => line.contains("routed"))
    expect routes.map(line => line[13..])
      == ["frames 2-7 routed to assembler0", "frames 10-15 routed to assembler1"]
  })
}

test "a restarted manager moves only the groups of an assembler that stays silent" with scenarios {
  faults = "--fault crash:manager@50ms..65ms --fault crash:assembler1@55ms"
  expect_run("-q {after_panel_crash} {faults}", 1, """
    Run ended at 0.301000s.
    Complete pictures: 10 (frames 0-9)
    Incomplete pictures: 6 (frames 10-15)
    Missing pieces: 6
      panel0, crash: frames 10-15
    Pauses requested: 0
    """)
}

// The first assembler to get the group never hears that it was taken back.
test "of two assemblers that have a group, the one that was asked later keeps it" with scenarios {
  (sizes, first) = each(("8,8", "assembler0"), ("8,16", "assembler1"))
  arguments = "-q --frames 8 --rate 1000 --jitter 0s --assemblers {sizes}"
    + " --fault stall:{first}@0s --fault cut:manager/{first}@10ms..200ms"
    + " --fault crash:panel0@130ms..135ms --fault crash:manager@190ms..205ms"
  expect_run(arguments, 0, """
    Run ended at 0.281000s.
    Complete pictures: 8 (frames 0-7)
    Incomplete pictures: 0
    Missing pieces: 0
    Pauses requested: 0
    """)
}

// Retakes

test "the log shows the request for a round, and each retake" with scenarios {
  arguments = "--frames 4 --group 4 --assemblers 8 --rate 10 --jitter 0s --retakes 1"
    + " --fault blind:panel1@150ms..350ms"
  expect_run(arguments, 0, """
      0.003000s  frames 0-3 routed to assembler0
      0.121000s  frame 0 complete, stored by assembler0
      0.150000s  fault blind:panel1 begins
      0.200000s  frame 1 lost by panel1: failed readout
      0.221000s  frame 1 incomplete, stored by assembler0 without panel1
      0.300000s  frame 2 lost by panel1: failed readout
      0.321000s  frame 2 incomplete, stored by assembler0 without panel1
      0.350000s  fault blind:panel1 ends
      0.421000s  frame 3 complete, stored by assembler0
      0.422000s  manager asks for a retake of frames 1-2
      0.424000s  frames 4-5 routed to assembler0
      0.500000s  frame 4 is a retake of frame 1
      0.521000s  frame 4 complete, stored by assembler0
      0.600000s  frame 5 is a retake of frame 2
      0.621000s  frame 5 complete, stored by assembler0
    Run ended at 0.621000s.
    Complete pictures: 4 (frames 0, 3-5)
    Incomplete pictures: 2 (frames 1-2)
    Missing pieces: 2
      panel1, failed readout: frames 1-2
    Pauses requested: 0
    Retakes: 2
      round 1: frames 1-2 as frames 4-5
    Recovered: 2 (frames 1-2)
    Still lacking: 0
    """)
}

test "a frame that overflowed is retaken" with scenarios {
  arguments = "-q --frames 8 --rate 50 --panels 2 --panel-buffer 4 --group 4 --assemblers 4,4"
    + " --pause-lag 40ms --jitter 0s --retakes 1 --fault crash:assembler0@50ms..250ms"
  expect_run(arguments, 0, """
    Run ended at 0.321000s.
    Complete pictures: 8 (frames 0-4, 6-8)
    Incomplete pictures: 1 (frame 5)
    Missing pieces: 2
      panel0, buffer overflow: frame 5
      panel1, buffer overflow: frame 5
    Pauses requested: 1
      0.081000s to 0.221000s: panel0 holds 3 pieces
    Retakes: 1
      round 1: frame 5 as frame 8
    Recovered: 1 (frame 5)
    Still lacking: 0
    """)
}

test "a second round retakes what the first spoiled, in a short group" with scenarios {
  arguments = "-q --frames 6 --group 4 --assemblers 4 --rate 10 --jitter 0s --retakes 3"
    + " --fault blind:panel1@150ms..350ms --fault blind:panel2@450ms..550ms"
    + " --fault blind:panel0@750ms..850ms"
  expect_run(arguments, 0, """
    Run ended at 1.021000s.
    Complete pictures: 6 (frames 0, 3, 5-6, 8-9)
    Incomplete pictures: 4 (frames 1-2, 4, 7)
    Missing pieces: 4
      panel0, failed readout: frame 7
      panel1, failed readout: frames 1-2
      panel2, failed readout: frame 4
    Pauses requested: 0
    Retakes: 4
      round 1: frames 1-2, 4 as frames 6-8
      round 2: frame 2 as frame 9
    Recovered: 3 (frames 1-2, 4)
    Still lacking: 0
    """)
}

test "a frame is still lacking once the rounds run out" with scenarios {
  arguments = "-q --frames 4 --rate 10 --jitter 0s --retakes 2 --fault blind:panel3@250ms"
  expect_run(arguments, 1, """
    Run ended at 0.821000s.
    Complete pictures: 2 (frames 0-1)
    Incomplete pictures: 6 (frames 2-7)
    Missing pieces: 6
      panel3, failed readout: frames 2-7
    Pauses requested: 0
    Retakes: 4
      round 1: frames 2-3 as frames 4-5
      round 2: frames 2-3 as frames 6-7
    Recovered: 0
    Still lacking: 2 (frames 2-3)
    """)
}

test "a pause applies to a round of retakes" with scenarios {
  arguments = "-q --frames 8 --rate 10 --jitter 0s --retakes 2 --fault blind:panel1@250ms..450ms"
    + " --fault crash:panel0@850ms..1250ms"
  expect_run(arguments, 0, """
    Run ended at 1.421000s.
    Complete pictures: 8 (frames 0-1, 4-7, 9-10)
    Incomplete pictures: 3 (frames 2-3, 8)
    Missing pieces: 3
      panel0, crash: frame 8
      panel1, failed readout: frames 2-3
    Pauses requested: 1
      0.960000s to 1.261000s: panel0 has gone silent
    Retakes: 3
      round 1: frames 2-3 as frames 8-9
      round 2: frame 2 as frame 10
    Recovered: 2 (frames 2-3)
    Still lacking: 0
    """)
}

test "restarts and repeated messages cause no second retake" with scenarios {
  arguments = "-q --frames 8 --rate 10 --jitter 0s --duplicates 100 --retakes 2"
    + " --fault blind:panel1@250ms..450ms --fault crash:manager@810ms..1030ms"
    + " --fault cut:instrument@1s..1130ms --fault crash:manager@1210ms..1230ms"
  expect_run(arguments, 0, """
    Run ended at 1.321000s.
    Complete pictures: 8 (frames 0-1, 4-9)
    Incomplete pictures: 2 (frames 2-3)
    Missing pieces: 2
      panel1, failed readout: frames 2-3
    Pauses requested: 0
    Retakes: 2
      round 1: frames 2-3 as frames 8-9
    Recovered: 2 (frames 2-3)
    Still lacking: 0
    """)
}

test "a run that can't begin its round is given up" with scenarios {
  arguments = "-q --frames 8 --rate 10 --jitter 0s --give-up 1s --retakes 1"
    + " --fault blind:panel1@250ms..450ms --fault crash:manager@810ms"
  expect_run(arguments, 1, """
    Run ended at 2.300000s.
    Complete pictures: 6 (frames 0-1, 4-7)
    Incomplete pictures: 2 (frames 2-3)
    Unfinished pictures: 0
    Exposures not taken: 2
    Missing pieces: 2
      panel1, failed readout: frames 2-3
    Pauses requested: 0
    Retakes: 0
    Recovered: 0
    Still lacking: 2 (frames 2-3)
    """)
}

test "nothing is retaken if every picture is complete" with scenarios {
  arguments = "-q --frames 16 --rate 1000 --jitter 0s --retakes 2 --fault crash:panel0@30ms..40ms"
  expect_run(arguments, 0, """
    Run ended at 0.161000s.
    Complete pictures: 16 (frames 0-15)
    Incomplete pictures: 0
    Missing pieces: 0
    Pauses requested: 0
    Retakes: 0
    Recovered: 0
    Still lacking: 0
    """)
}

// Going on without a panel

test "with no --panel-wait, a dead panel pauses the instrument for good" with scenarios {
  arguments =
    "-q --frames 5 --panels 2 --rate 10 --jitter 0s --give-up 1s" + " --fault crash:panel1@250ms"
  expect_run(arguments, 1, """
    Run ended at 1.780000s.
    Complete pictures: 2 (frames 0-1)
    Incomplete pictures: 0
    Unfinished pictures: 1 (frame 2)
      panel0 still holds frame 2
    Exposures not taken: 2
    Missing pieces: 1
      panel1, crash: frame 2
    Pauses requested: 1
      0.360000s to the end: panel1 has gone silent
    """)
}

test "the log shows the manager going on without a dead panel" with scenarios {
  arguments =
    "--frames 5 --panels 2 --rate 10 --jitter 0s --panel-wait 300ms --fault crash:panel1@250ms"
  expect_run(arguments, 1, """
      0.003000s  frames 0-4 routed to assembler0
      0.121000s  frame 0 complete, stored by assembler0
      0.221000s  frame 1 complete, stored by assembler0
      0.250000s  fault crash:panel1 begins
      0.300000s  frame 2 lost by panel1: crash
      0.360000s  manager asks the instrument to pause: panel1 has gone silent
      0.400000s  instrument paused before frame 3
      0.560000s  manager goes on without panel1
      0.560000s  manager asks the instrument to run
      0.581000s  frame 2 incomplete, stored by assembler0 without panel1
      0.600000s  instrument resumed at frame 3
      0.600000s  frame 3 lost by panel1: crash
      0.621000s  frame 3 incomplete, stored by assembler0 without panel1
      0.700000s  frame 4 lost by panel1: crash
      0.721000s  frame 4 incomplete, stored by assembler0 without panel1
    Run ended at 0.721000s.
    Complete pictures: 2 (frames 0-1)
    Incomplete pictures: 3 (frames 2-4)
    Missing pieces: 3
      panel1, crash: frames 2-4
    Pauses requested: 1
      0.360000s to 0.560000s: panel1 has gone silent
    """)
}

test "a panel that's heard again is waited for again" with scenarios {
  arguments = "--frames 7 --panels 2 --rate 10 --jitter 0s --panel-wait 300ms"
    + " --fault crash:panel1@250ms..730ms"
  expect_run(arguments, 1, """
      0.003000s  frames 0-6 routed to assembler0
      0.121000s  frame 0 complete, stored by assembler0
      0.221000s  frame 1 complete, stored by assembler0
      0.250000s  fault crash:panel1 begins
      0.300000s  frame 2 lost by panel1: crash
      0.360000s  manager asks the instrument to pause: panel1 has gone silent
      0.400000s  instrument paused before frame 3
      0.560000s  manager goes on without panel1
      0.560000s  manager asks the instrument to run
      0.581000s  frame 2 incomplete, stored by assembler0 without panel1
      0.600000s  instrument resumed at frame 3
      0.600000s  frame 3 lost by panel1: crash
      0.621000s  frame 3 incomplete, stored by assembler0 without panel1
      0.700000s  frame 4 lost by panel1: crash
      0.721000s  frame 4 incomplete, stored by assembler0 without panel1
      0.730000s  fault crash:panel1 ends
      0.741000s  manager hears panel1 again
      0.821000s  frame 5 complete, stored by assembler0
      0.921000s  frame 6 complete, stored by assembler0
    Run ended at 0.921000s.
    Complete pictures: 4 (frames 0-1, 5-6)
    Incomplete pictures: 3 (frames 2-4)
    Missing pieces: 3
      panel1, crash: frames 2-4
    Pauses requested: 1
      0.360000s to 0.560000s: panel1 has gone silent
    """)
}

test "a cut-off panel's pieces are listed as not waited for" with scenarios {
  arguments = "-q --frames 7 --panels 2 --rate 10 --jitter 0s --panel-wait 300ms"
    + " --fault cut:panel1@250ms..730ms"
  expect_run(arguments, 1, """
    Run ended at 0.921000s.
    Complete pictures: 4 (frames 0-1, 5-6)
    Incomplete pictures: 3 (frames 2-4)
    Missing pieces: 3
      panel1, not waited for: frames 2-4
    Pauses requested: 1
      0.360000s to 0.560000s: panel1 has gone silent
    """)
}

test "a panel that returns within the wait is never left out" with scenarios {
  arguments = "-q --frames 5 --panels 2 --rate 10 --jitter 0s --panel-wait 300ms"
    + " --fault crash:panel1@250ms..450ms"
  expect_run(arguments, 1, """
    Run ended at 0.621000s.
    Complete pictures: 4 (frames 0-1, 3-4)
    Incomplete pictures: 1 (frame 2)
    Missing pieces: 1
      panel1, crash: frame 2
    Pauses requested: 1
      0.360000s to 0.461000s: panel1 has gone silent
    """)
}

test "a wait that's longer than --give-up doesn't end the run" with scenarios {
  arguments = "-q --frames 8 --panels 3 --rate 10 --jitter 0s --panel-wait 2s --give-up 100ms"
    + " --fault crash:panel1@250ms --fault crash:panel2@2450ms"
  expect_run(arguments, 1, """
    Run ended at 4.621000s.
    Complete pictures: 2 (frames 0-1)
    Incomplete pictures: 6 (frames 2-7)
    Missing pieces: 9
      panel1, crash: frames 2-7
      panel2, crash: frames 5-7
    Pauses requested: 2
      0.360000s to 2.260000s: panel1 has gone silent
      2.560000s to 4.460000s: panel2 has gone silent
    """)
}

test "the manager doesn't go on without its only panel" with scenarios {
  arguments = "-q --frames 5 --panels 1 --rate 10 --jitter 0s --panel-wait 300ms"
    + " --fault crash:panel0@250ms..1230ms"
  expect_run(arguments, 1, """
    Run ended at 1.421000s.
    Complete pictures: 4 (frames 0-1, 3-4)
    Incomplete pictures: 1 (frame 2)
    Missing pieces: 1
      panel0, crash: frame 2
    Pauses requested: 1
      0.360000s to 1.241000s: panel0 has gone silent
    """)
}

test "retakes wait for a panel that the planned frames went on without" with scenarios {
  arguments = "-q --frames 5 --panels 2 --rate 10 --jitter 0s --panel-wait 300ms --retakes 1"
    + " --fault crash:panel1@250ms..1230ms"
  expect_run(arguments, 0, """
    Run ended at 1.521000s.
    Complete pictures: 5 (frames 0-1, 5-7)
    Incomplete pictures: 3 (frames 2-4)
    Missing pieces: 3
      panel1, crash: frames 2-4
    Pauses requested: 2
      0.360000s to 0.560000s: panel1 has gone silent
      0.722000s to 1.241000s: panel1 has gone silent
    Retakes: 3
      round 1: frames 2-4 as frames 5-7
    Recovered: 3 (frames 2-4)
    Still lacking: 0
    """)
}

test "a restarted manager waits for a dead panel afresh" with scenarios {
  arguments = "-q --frames 8 --panels 2 --rate 10 --jitter 0s --panel-wait 300ms"
    + " --fault crash:panel1@250ms --fault crash:manager@630ms..650ms"
  expect_run(arguments, 1, """
    Run ended at 1.221000s.
    Complete pictures: 2 (frames 0-1)
    Incomplete pictures: 6 (frames 2-7)
    Missing pieces: 6
      panel1, crash: frames 2-7
    Pauses requested: 2
      0.360000s to 0.560000s: panel1 has gone silent
      0.760000s to 0.960000s: panel1 has gone silent
    """)
}

test "the manager's own outage spoils no picture of a healthy panel" with scenarios {
  arguments = "-q --frames 50 --loss 20 --seed 9 --panel-wait 1s --fault cut:manager@200ms..2s"
  expect_run(arguments, 0, """
    Run ended at 2.381491s.
    Complete pictures: 50 (frames 0-49)
    Incomplete pictures: 0
    Missing pieces: 0
    Pauses requested: 1
      0.300000s to 2.241210s: panel0 has gone silent
    """)
}

test "a panel that returns within a fresh wait is never left out" with scenarios {
  arguments = "-q --frames 5 --panels 2 --rate 10 --jitter 0s --panel-wait 300ms"
    + " --fault cut:manager@250ms..1s --fault cut:panel1@250ms..1130ms"
  expect_run(arguments, 0, """
    Run ended at 1.201000s.
    Complete pictures: 5 (frames 0-4)
    Incomplete pictures: 0
    Missing pieces: 0
    Pauses requested: 1
      0.360000s to 1.141000s: panel0 has gone silent
    """)
}

test "the wait for a dead panel starts afresh after the manager's outage" with scenarios {
  arguments = "--frames 5 --panels 2 --rate 10 --jitter 0s --panel-wait 300ms"
    + " --fault cut:manager@250ms..1s --fault crash:panel1@250ms"
  expect_run(arguments, 1, """
      0.003000s  frames 0-4 routed to assembler0
      0.121000s  frame 0 complete, stored by assembler0
      0.221000s  frame 1 complete, stored by assembler0
      0.250000s  fault cut:manager begins
      0.250000s  fault crash:panel1 begins
      0.300000s  frame 2 lost by panel1: crash
      0.360000s  manager asks the instrument to pause: panel0 has gone silent
      0.400000s  frame 3 lost by panel1: crash
      0.500000s  frame 4 lost by panel1: crash
      1.000000s  fault cut:manager ends
      1.320000s  manager goes on without panel1
      1.320000s  manager asks the instrument to run
      1.341000s  frame 2 incomplete, stored by assembler0 without panel1
      1.361000s  frame 3 incomplete, stored by assembler0 without panel1
      1.381000s  frame 4 incomplete, stored by assembler0 without panel1
    Run ended at 1.381000s.
    Complete pictures: 2 (frames 0-1)
    Incomplete pictures: 3 (frames 2-4)
    Missing pieces: 3
      panel1, crash: frames 2-4
    Pauses requested: 1
      0.360000s to 1.320000s: panel0 has gone silent
    """)
}

test "a fresh wait lasts for the timeout, if that's longer than --panel-wait" with scenarios {
  arguments = "-q --frames 5 --panels 2 --rate 10 --jitter 0s --panel-wait 10ms"
    + " --fault cut:manager@250ms..1s --fault crash:panel1@250ms"
  expect_run(arguments, 1, """
    Run ended at 1.181000s.
    Complete pictures: 2 (frames 0-1)
    Incomplete pictures: 3 (frames 2-4)
    Missing pieces: 3
      panel1, crash: frames 2-4
    Pauses requested: 1
      0.360000s to 1.120000s: panel0 has gone silent
    """)
}

test "the wait for a panel that's dead from the start counts from 0s" with scenarios {
  arguments =
    "--frames 2 --panels 2 --panel-wait 300ms --delay 50ms --jitter 0s --fault crash:panel1@0s"
  expect_run(arguments, 1, """
      0.000000s  fault crash:panel1 begins
      0.010000s  frame 0 lost by panel1: crash
      0.020000s  frame 1 lost by panel1: crash
      0.150000s  frames 0-1 routed to assembler0
      0.320000s  manager goes on without panel1
      0.430000s  frame 0 incomplete, stored by assembler0 without panel1
      0.450000s  frame 1 incomplete, stored by assembler0 without panel1
    Run ended at 0.450000s.
    Complete pictures: 0
    Incomplete pictures: 2 (frames 0-1)
    Missing pieces: 2
      panel1, crash: frames 0-1
    Pauses requested: 0
    """)
}

// Wrong options

test "a setup that makes no sense is refused" with scenarios {
  with_tool(() => {
    expect_refusal("--group 0", "--group")
    expect_refusal("--retakes=-1", "can't be negative")
    expect_refusal("--panels 0", "--panels")
    expect_refusal("--panels 10001 --frames 0", "--panels")
    expect_refusal("--panels 100000000000", "--panels")
    expect_refusal("--pause-at 25", "below --pause-at")
    expect_refusal("--fault crash:assembler3@1s", "doesn't exist")
    expect_refusal("--panels 2 --fault blind:panel2@1s", "--fault")
    expect_refusal("--fault crash:storage@1s", "has to be like")
    expect_refusal("--rate 0", "--rate")
    expect_refusal("--loss 101", "a percentage")
    expect_refusal("--heartbeat 0s", "longer than 0s")
    expect_refusal("--panel-wait 0s", "longer than 0s")
    expect_refusal("--heartbeat 100ms", "shorter than --timeout")
    expect_refusal("--assemblers 16,,16", "buffer sizes")
    expect_refusal("--assemblers 16,7", "at least one --group")
  })
}

// Storage is cut off, so that a run of any length ends soon.
test "an option that's far too large is refused by name, or else the run ends" with scenarios {
  option = each(
    "--frames",
    "--retakes",
    "--rate",
    "--group",
    "--panels",
    "--panel-buffer",
    "--assemblers",
    "--assembly-rate",
    "--lookahead",
    "--pause-at",
    "--resume-at",
    "--loss",
    "--duplicates",
    "--seed",
  )
  number = each(100_000_000_000, 1 << 56, Int.max_value())
  with_tool(() => {
    result = run_command("-q --give-up 1s --fault cut:storage@0s {option} {number}")
    if result.exit_code == 2 {
      expect result.stdout == "" and result.stderr.contains(option)
    } else {
      expect result.exit_code == 1 and result.stdout.starts_with("Run ended at ")
    }
  })
}
