test "a level that falls between two pieces rounds up for a pause, and down for resuming" {
  policy = Setup { panel_buffer: 10, pause_at: 75, resume_at: 25 }.policy()
  expect (policy.pause_at, policy.resume_at) == (8, 2)
}
