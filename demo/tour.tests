import system { FakeLog, FakeStdout }

const readme: [u8] = embed "../README.md"
const source: [u8] = embed "tour.stet"

test "README.md shows this program, and just what it prints" {
  var stdout = FakeStdout.new()
  code = with Console = edit stdout, Log = FakeLog.new() { main() }
  expect code == 0
  expect readme.contains(concat(["```stet\n", source, "```\n"]))
  expect readme.contains(concat(["```text\n", stdout.out, "```\n"]))
}
