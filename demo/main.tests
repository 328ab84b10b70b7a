import system { FakeStdout }

const expected: [u8] = embed "expected.txt"

test "the demo prints the listing, the useless stores and the fitted shader" {
  var stdout = FakeStdout.new()
  _ = with Console = edit stdout { main() }
  expect stdout.out.utf8_lossy() == expected.utf8_lossy()
}
