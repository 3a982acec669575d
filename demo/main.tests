import system { FakeLog, FakeStdout }

test "the choice of folders survives being saved as JSON" {
  var stdout = FakeStdout.new()
  code = with Console = edit stdout, Log = FakeLog.new() { main() }
  expect code == 0
  expect stdout.out.utf8_lossy().lines() == [
    `{"/home":"include","/home/bo/cache":"exclude"}`,
    "[ ] /etc",
    "[-] /home",
    "    [x] /home/ann",
    "    [-] /home/bo",
    "        [ ] /home/bo/cache",
    "        [x] /home/bo/mail",
    "    [x] /home/cy",
  ]
}
