import system { FakeLog, FakeStdout }

test "the demo prints the vest that it wrote, and its rows" {
  var stdout = FakeStdout.new()
  code = with Console = edit stdout, Log = FakeLog.new() { main() }
  expect code == 0

  printed = stdout.out.utf8_lossy()
  expect printed.lines() == [
    `19 items in 321 bytes`,
    `Harbor vest`,
    `  back`,
    `    row 0: navy wool on carrier 1`,
    `    row 0: cast on, left 9, right 9`,
    `    row 0: repeat this chart`,
    `        ..--`,
    `    row 6: armholes, left -2, right -2`,
    `    row 8: cast off, left -7, right -7`,
    `    8 rows and 136 stitches, on needles -9 to 8`,
    `      0 -..--..--..--..--. navy wool on carrier 1, cast on`,
    `      1 -..--..--..--..--. navy wool on carrier 1`,
    `      2 -..--..--..--..--. navy wool on carrier 1`,
    `      3 -..--..--..--..--. navy wool on carrier 1`,
    `      4 -..--..--..--..--. navy wool on carrier 1`,
    `      5 -..--..--..--..--. navy wool on carrier 1`,
    `      6   .--..--..--..-   navy wool on carrier 1, armholes`,
    `      7   .--..--..--..-   navy wool on carrier 1`,
    `      cast off`,
    `    With 8 needles on each side: row 0 reaches off the bed`,
    `  front`,
    `    row 0: navy wool on carrier 1`,
    `    row 0: cast on, left 9, right 9`,
    `    row 0: repeat this chart`,
    `        ..--`,
    `    row 2: cream wool on carrier 2`,
    `    row 2: repeat this chart`,
    `        .........`,
    `        /o.....o\`,
    `        ./o...o\.`,
    `        ../o.o\..`,
    `    row 6: armholes, left -2, right -2`,
    `    row 8: cast off, left -7, right -7`,
    `    8 rows and 136 stitches, on needles -9 to 8`,
    `      0 -..--..--..--..--. navy wool on carrier 1, cast on`,
    `      1 -..--..--..--..--. navy wool on carrier 1`,
    `      2 ../o.o\..../o.o\.. cream wool on carrier 2`,
    `      3 ./o...o\../o...o\. cream wool on carrier 2`,
    `      4 /o.....o\/o.....o\ cream wool on carrier 2`,
    `      5 .................. cream wool on carrier 2`,
    `      6   /o.o\..../o.o\   cream wool on carrier 2, armholes`,
    `      7   o...o\../o...o   cream wool on carrier 2`,
    `      cast off`,
    `    With 8 needles on each side: row 0 reaches off the bed`,
    `Without its last byte: the item at byte 303 is longer than the room that's left for it`,
  ]
}
