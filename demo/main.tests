import system { FakeLog, FakeStdout }

test "each card ends mated, or with everything switched off" {
  var stdout = FakeStdout.new()
  with Console = edit stdout, Log = FakeLog.new() { main() }
  expect stdout.out.utf8_lossy() == """
    Good cards in a slot
      current limiter on
      supply on
      bus up
      mated at 13 ms
      bus down
      supply off
      current limiter off
      restarting at 100 ms
      unwound: the controller restarted the card
      current limiter on
      supply on
      bus up
      mated at 310 ms
      bus down
      supply off
      current limiter off
      off at 500 ms
      unwound: the signals contact broke
      empty at 520 ms
      current limiter on
      mating at 910 ms
      current limiter off
      off at 1910 ms
      unwound: the card stalled before the power contact
      closed while off
    A good card
      current limiter on
      supply on
      bus up
      mated
    A card that's pulled
      current limiter on
      supply on
      supply off
      current limiter off
      unwound: the power contact broke
    A card that won't precharge
      current limiter on
      current limiter off
      unwound: the precharge voltage of 7200 mV is out of tolerance
    A card with a short
      current limiter on
      supply on
      supply off
      current limiter off
      unwound: a power action failed: overcurrent

    """
}
