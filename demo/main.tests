import system { FakeLog, FakeStdout }

test "the demo finds the drift, the jump and what each side missed" {
  var stdout = FakeStdout.new()
  code = with Console = edit stdout, Log = FakeLog.new() { main() }
  expect code == 0
  expect stdout.out.utf8_lossy().lines() == [
    "12s to 260s: 5 pairs, offset 100.002502s, drift 199 ppm",
    "333s to 615s: 5 pairs, offset 130.066769s, drift 198 ppm",
    "only on camera: clap at 95s",
    "the camera missed: clap at 440.000002s",
    "400s on the camera is 530.080062s on the recorder",
  ]
}
