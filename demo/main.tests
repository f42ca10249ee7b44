import system { FakeLog, FakeStdout }

test "the octahedron is closed once it's welded" {
  var stdout = FakeStdout.new()
  code = with Console = edit stdout, Log = FakeLog.new() { main() }
  expect code == 0
  expect stdout.out.utf8_lossy() == "24 corners share 6 vertices\n12 edges, and no holes\n"
}
