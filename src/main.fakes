// The machine that a test runs the whole command on, if its file says `with main`.
import system { FakeDisk, FakeEnv, FakeLog, FakeStdout }

with Env = FakeEnv.new(), Log = FakeLog.new(), Stdout, Console = FakeStdout.new()
with Fs, Disk, FileInfo, FileControl = FakeDisk.new()
