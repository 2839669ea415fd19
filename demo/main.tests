import system { FakeLog, FakeStdout }

// This pins the physics too. A change to any table or constant changes the club's past results.
test "the demo's race" {
  var stdout = FakeStdout.new()
  code = with Console = edit stdout, Log = FakeLog.new() { main() }
  expect code == 0
  expect stdout.out.utf8_lossy() == """
    1. Coot 1   238.1 s, after 238.1 s on the water
    2. Coot 3   245.7 s, after 235.7 s on the water
    3. Grebe 1  249.4 s, after 249.4 s on the water
    4. Coot 2   253.3 s, after 233.3 s on the water
    5. Grebe 3  276.7 s, after 256.7 s on the water
    6. Grebe 2  305.9 s, after 265.9 s on the water
    At 51.0 s, Grebe 2 fouled Coot 2: a boat that has just changed tack keeps clear.
    At 52.8 s, Grebe 2 fouled Coot 3: a boat on port tack keeps clear of one on starboard.
    At 53.2 s, Coot 2 fouled Coot 3: a boat on port tack keeps clear of one on starboard.
    At 57.2 s, Coot 2 fouled Grebe 3: a boat on port tack keeps clear of one on starboard.
    At 57.9 s, Grebe 2 fouled Coot 1: a boat that has just changed tack keeps clear.
    At 60.7 s, Grebe 3 fouled Coot 3: a boat that has just changed tack keeps clear.
    At 67.6 s, Grebe 2 fouled Grebe 1: a boat that has just changed tack keeps clear.
    At 81.1 s, Coot 3 fouled Coot 1: a windward boat keeps clear of a leeward one.
    At 108.7 s, Grebe 3 fouled Grebe 2: a boat that has just changed tack keeps clear.

    """
}
