// What a test gets by saying `with sessions`. The helpers are in sessions.tests.
import clock { FakeRandom }
import system { FakeDisk, FakeEnv }

with Env = FakeEnv {}, Random = FakeRandom(), Fs, Disk, FileInfo, FileControl = FakeDisk()
