// The machine that tests run the real main on. Its disk is a fake, and its time is simulated. The
// scripts in test/ use a real one.
import clock { FakeRandom }
import sockets { FakeSignals }
import system { Disks, FakeDisk, FakeEnv, FakeLog }
import unix { FakeWatch }

with Env = FakeEnv { vars: Map(), arguments: ["posts"] },
  Fs, Disk, Disks, FileInfo, FileControl = FakeDisk.new(),
  Watch = FakeWatch.new(),
  Signals = FakeSignals.new(),
  Random = FakeRandom.new(),
  Log = FakeLog.new()
