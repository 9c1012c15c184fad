import system { FakeLog, FakeStdout }

test "the demo prints the vest that it wrote" {
  var stdout = FakeStdout.new()
  code = with Console = edit stdout, Log = FakeLog.new() { main() }
  expect code == 0

  printed = stdout.out.utf8_lossy()
  expect printed.lines() == [
    `15 items in 243 bytes`,
    `Harbor vest`,
    `  back`,
    `    row 0: navy wool on carrier 1`,
    `    row 0: repeat this chart`,
    `        ..--`,
    `    row 90: armholes, left -6, right -6`,
    `  front`,
    `    row 0: navy wool on carrier 1`,
    `    row 0: repeat this chart`,
    `        ..--`,
    `    row 16: cream wool on carrier 2`,
    `    row 16: repeat this chart`,
    `        .........`,
    `        /o.....o\`,
    `        ./o...o\.`,
    `        ../o.o\..`,
    `    row 90: armholes, left -6, right -6`,
    `Without its last byte: the item at byte 225 is longer than the room that's left for it`,
  ]
}
