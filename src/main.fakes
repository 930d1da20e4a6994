// A fake terminal and disk, with the small day in the folder "day". A test that says `with main`
// can call the real main on them. Time is simulated, so waiting takes no time.
import sockets { FakeSignals }
import system { FakeDisk, FakeEnv, FakeLog, FakeStdin, FakeStdout }
import unix { FakeTerminal }
import ./small_day

fn disk_with_day() -> FakeDisk {
  var disk = FakeDisk.new()
  for (name, text) in small_day.named_files() { disk.files["day/{name}"] = copy text.bytes }
  disk
}

with Env = FakeEnv { vars: Map(), arguments: ["day"] },
  Fs, Disk, FileInfo, FileControl = disk_with_day(),
  Log = FakeLog.new(),
  Signals = FakeSignals.new(),
  Stdin = FakeStdin { input: [], stays_open: true },
  Stdout, Console = FakeStdout.new(),
  Terminal = FakeTerminal.new()
