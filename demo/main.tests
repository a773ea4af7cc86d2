import system { FakeLog, FakeStdout }

test "each card ends mated, or with everything switched off" {
  var stdout = FakeStdout.new()
  with Console = edit stdout, Log = FakeLog.new() { main() }
  expect stdout.out.utf8_lossy() == """
    A good card
      current limiter on
      supply on
      bus up
      mated
    A card that's pulled
      current limiter on
      supply on
      supply off
      current limiter off
      unwound: pulled(power)
    A card that won't precharge
      current limiter on
      current limiter off
      unwound: out_of_tolerance(7200)
    A card with a short
      current limiter on
      supply on
      supply off
      current limiter off
      unwound: action_failed(power, Fault \{ reason: "overcurrent" })

    """
}
