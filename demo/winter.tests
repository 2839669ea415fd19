import system { FakeLog, FakeStdout }

test "the winter demo prints its table" {
  var stdout = FakeStdout.new()
  code = with Console = edit stdout, Log = FakeLog.new() { main() }
  expect code == 0
  expect stdout.out.utf8_lossy() == """
    Rank Boat           Net     Total      Wins  Finishes Penalties  Scores
    1    Coot 2          19        29         4        12         8  1 2 3 1 2 2 (5) 1 4 1 (5) 2
    2    Grebe 3         21        31         4        12         7  1 2 3 1 1 3 3 (4) (6) 2 1 4
    3    Grebe 2         23        35         3        12         4  3 1 2 3 3 3 (6) 2 1 (6) 4 1
    4    Coot 3          23        34         2        12        11  2 3 1 2 2 1 4 (5) 3 3 2 (6)
    5    Coot 1          23        33         2        12        11  3 1 2 3 3 2 1 3 2 (4) (6) 3
    6    Grebe 1         25        36         3        12         4  2 3 1 2 1 1 2 (6) (5) 5 3 5

    """
}

test "the winter contest has the same table when each stage has a tolerance" {
  tolerant = stages().map(stage => {
    Stage { ..stage, settings: Settings { ..stage.settings, tolerance: 250 } }
  })

  expect regatta.contest(club.fleet(), tolerant, discards: 2)
    == regatta.contest(club.fleet(), stages(), discards: 2)
}
