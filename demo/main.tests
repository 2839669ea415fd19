import system { FakeLog, FakeStdout }

// This pins the physics too. A change to any table or constant changes the club's past results.
test "the demo's race" {
  var stdout = FakeStdout.new()
  code = with Console = edit stdout, Log = FakeLog.new() { main() }
  expect code == 0
  expect stdout.out.utf8_lossy() == """
    1. Coot 1   238.4 s, after 238.4 s on the water
    2. Coot 3   246.0 s, after 236.0 s on the water
    3. Coot 2   253.6 s, after 233.6 s on the water
    4. Grebe 1  258.9 s, after 258.9 s on the water
    5. Grebe 3  263.9 s, after 253.9 s on the water
    6. Grebe 2  276.1 s, after 246.1 s on the water
    At 51.0 s, Grebe 2 fouled Coot 2: a boat that has just changed tack keeps clear.
    At 52.8 s, Grebe 2 fouled Coot 3: a boat on port tack keeps clear of one on starboard.
    At 53.2 s, Coot 2 fouled Coot 3: a boat on port tack keeps clear of one on starboard.
    At 57.2 s, Coot 2 fouled Grebe 3: a boat on port tack keeps clear of one on starboard.
    At 57.9 s, Grebe 2 fouled Coot 1: a boat that has just changed tack keeps clear.
    At 60.7 s, Grebe 3 fouled Coot 3: a boat that has just changed tack keeps clear.
    At 81.1 s, Coot 3 fouled Coot 1: a windward boat keeps clear of a leeward one.

    """
}
