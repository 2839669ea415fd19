import system { FakeLog, FakeStdout }

// This pins the physics too. A change to any table or constant changes the club's past results.
test "the demo's race" {
  var stdout = FakeStdout.new()
  code = with Console = edit stdout, Log = FakeLog.new() { main() }
  expect code == 0
  expect stdout.out.utf8_lossy() == """
    1. Coot 2   246.8 s, after 246.8 s on the water
    2. Coot 1   250.2 s, after 250.2 s on the water
    3. Grebe 3  257.8 s, after 257.8 s on the water
    4. Coot 3   262.6 s, after 242.6 s on the water
    5. Grebe 1  274.9 s, after 264.9 s on the water
    6. Grebe 2  279.1 s, after 269.1 s on the water
    At 55.4 s, Grebe 2 fouled Coot 2: a windward boat keeps clear of a leeward one.
    At 57.8 s, Coot 3 fouled Grebe 2: a boat that has just changed tack keeps clear.
    At 59.7 s, Grebe 1 fouled Coot 1: a windward boat keeps clear of a leeward one.
    At 61.0 s, Coot 3 fouled Grebe 3: a boat on port tack keeps clear of one on starboard.

    """
}
