import system { FakeLog, FakeStdout }

test "the tour shows sharing, widening, migration, the switch to a dictionary and a collection" {
  var stdout = FakeStdout.new()
  with Console = edit stdout, Log = FakeLog.new() { main() }
  expect stdout.out.utf8_lossy().lines() == [
    "The points share a shape: true",
    "  near: x = 3 (bytes 0..1), y = 4 (bytes 1..2)",
    "After far gets wider values, near is outdated: true",
    "  far: x = 100000 (bytes 0..4), y = 0.5 (bytes 4..7)",
    "  near: x = 3 (bytes 0..4), y = 4 (bytes 4..7)",
    "After being read, near is outdated: false",
    "One deletion is within the limit:",
    "  far: y = 0.5 (bytes 0..2), label = summit (bytes 2..3)",
    "A second one passes it:",
    "  far: label = summit (in a dictionary)",
    "A pinned, weak cache holds both points:",
    "  cache: near = object 0 (bytes 0..1), far = object 1 (bytes 1..2)",
    "Collecting from closure 0 frees 1, and keeps closures [0]:",
    "  cache: near = object 0 (bytes 0..1)",
  ]
}
