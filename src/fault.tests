test "each kind of fault reads back as it's written" {
  text = each(
    "crash:manager@1s",
    "crash:assembler12@200ms..1.5s",
    "cut:storage@1s..2s",
    "cut:panel0/assembler1@1s",
    "stall:assembler0@1s",
    "blind:panel3@10ms..20ms",
  )
  expect Fault.read(text).map(fault => "{fault}") == text
}

test "a fault that makes no sense is refused" {
  text = each(
    "crash:manager",
    "crash:storage@1s",
    "crash:panel0/manager@1s",
    "stall:panel0@1s",
    "blind:panel@1s",
    "cut:panel0/@1s",
    "melt:panel0@1s",
    "cut:manager@-1s",
    "cut:manager@2s..2s",
  )
  expect Fault.read(text) is none
}

test "a fault lasts up to its end, but not including it" {
  fault = Fault { trouble: :stall(0), from: 1s, until: 3s }
  expect [0s, 1s, 2s, 3s].map(now => fault.is_active(now)) == [false, true, true, false]
}

test "a cut link is down both ways, and leaves other links up" {
  fault = Fault { trouble: :cut(:panel(0), :manager), from: 0s }
  expect fault.separates(:panel(0), :manager) and fault.separates(:manager, :panel(0))
  expect not fault.separates(:panel(0), :storage) and not fault.separates(:panel(1), :manager)
}
