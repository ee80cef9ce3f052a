import system { FakeLog, FakeStdout }

test "the third bar is reversed, and the lamp's colors span frames" {
  var stdout = FakeStdout.new()
  with Console = edit stdout, Log = FakeLog.new() { main() }

  lines = stdout.out.utf8_lossy().lines().map(line => Text(line))
  expect lines[3] == "kick  |x---    x-x-    |x---    x-x-    |    x-x-    x---|x---    x-x-    |"
  expect lines[6] == "frame 1: stays red for 1/4..1/3 of 0..1/3"
}

test "five accents drift across a three-note melody" {
  expect accented_melody() == "C e G | c e G | c E g | c E g | C e g"
}

test "hits that land together are queued together" {
  expect queued(groove()) == "kick | hat clap | snare hat | kick | kick hat | snare | hat clap"
}
