import system { FakeLog, FakeStdout }

test "each card ends mated, or with everything switched off" {
  var stdout = FakeStdout.new()
  with Console = edit stdout, Log = FakeLog.new() { main() }
  expect stdout.out.utf8_lossy() == """
    A good card
      current limiter on
      supply on
      bus up
      mated
    A card that's pulled
      current limiter on
      supply on
      supply off
      current limiter off
      unwound: the power contact broke
    A card that won't precharge
      current limiter on
      current limiter off
      unwound: the precharge voltage of 7200 mV is out of tolerance
    A card with a short
      current limiter on
      supply on
      supply off
      current limiter off
      unwound: a power action failed: overcurrent

    """
}
