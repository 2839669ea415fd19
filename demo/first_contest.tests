import system { FakeLog, FakeStdout }

const readme: Str = embed "../README.md"
const source: Str = embed "first_contest.stet"

test "README.md shows this program, and what it prints" {
  code = source.cut_text("import regatta").1 else panic("it imports the package")
  expect readme.contains("```stet\nimport club/regatta{code}```")

  var stdout = FakeStdout.new()
  status = with Console = edit stdout, Log = FakeLog.new() { main() }
  expect status == 0
  expect readme.contains("```text\n{stdout.out.utf8_lossy()}```")
}
