import file_details
import sim
import system { FakeDisk, FakeEnv, FakeLog, FakeStdout }
import tasks

const key: [u8; 16] = [0, 1, 2, 3, 4, 5, 6, 7, 8, 9, 10, 11, 12, 13, 14, 15]
const first = "2001:db8:1:2:4719:6cac:6736:472b"
const second = "2001:db8:1:2:feca:ca67:fe0a:23a9"

with Fs, Disk, FileInfo, FileControl = FakeDisk.new()

// Returns the exit code and what was printed.
fn join(interface: Str, network: Str, taken: [Text]) -> (u8, Text) {
  var stdout = FakeStdout.new()
  env = FakeEnv { arguments: ["host.key", "2001:db8:1:2::/64", interface, network] + taken }
  code = with Env = env, Console = edit stdout, Log = FakeLog.new() { main() }
  (code, stdout.out.utf8_lossy())
}

fn join_home(taken: [Text]) -> (u8, Text) { join("wlan0", "home", taken) }

test "the first run makes a secret, and the next gets the same address" {
  (code, printed) = join_home([])
  expect code == 0 and printed.starts_with("2001:db8:1:2:")
  expect join_home([]) == (0, printed)
}

test "a collision moves on to the next counter" {
  io.save("host.key", key)
  expect join_home([]) == (0, "{first}\n")
  expect join_home([first]) == (0, "{second}\n")
}

// An SSID can be any bytes, such as these in Latin-1. The address is from OpenSSL's SipHash.
test "names that aren't UTF-8 are hashed as the bytes that were given" {
  io.save("host.key", key)
  interface = system.decode_file_name(['w', 'l', 0xff])
  network = system.decode_file_name(['c', 'a', 'f', 0xe9])
  expect join(interface, network, []) == (0, "2001:db8:1:2:743:c13e:277a:5b16\n")
}

test "it gives up after three retries" {
  var taken = List<Text>()
  for _ in 0..4 {
    (code, printed) = join_home(taken)
    expect code == 0
    taken.push(printed.trim())
  }

  expect join_home(taken) == (1, "")
}

test "a damaged secret is reported, and isn't replaced" {
  io.save("host.key", "short")
  expect join_home([]) == (1, "")
  expect io.read_text("host.key") == "short"
}

// A device such as /dev/urandom never ends, so reading all of it would use up the memory.
test "a file that's longer than a secret isn't read to its end" {
  io.save("host.key", List.filled(each(17, 1 << 20), u8(7)))
  expect load_secret("host.key") fails io.Error { reason: :too_large, .. }
}

test "each host makes a secret of its own" {
  (_, printed) = join_home([])
  io.remove("host.key")
  (code, printed_by_another) = join_home([])
  expect code == 0 and printed_by_another != printed
}

test "other users can't read the secret" {
  _ = join_home([])
  expect file_details.metadata("host.key", follow: false)?.mode == some(0o600)
}

test "an address that was printed survives a power loss" {
  Disk.power_loss_after = each(0..10)
  (code, printed) = join_home([])
  Disk.restart(each(0..10))
  (next_code, printed_next) = join_home([])
  expect next_code == 0
  if code == 0 { expect printed_next == printed }
}

test "first runs at the same time all get the one secret that's stored" {
  simulate(only: [], () => {
    runs = tasks.map([1, 2, 3], _ => join_home([]))
    expect runs.all(run => run.0 == 0 and run == join_home([]))
  })
}

test "a secret that a failed run left behind is made to last before it's used" {
  // The file's sync works, and its folder's doesn't. A kill between the two leaves the same.
  Disk.syncs_before_failure = some(1)
  expect join_home([]) == (1, "")
  Disk.syncs_before_failure = none
  (code, printed) = join_home([])
  expect code == 0
  Disk.restart(0)
  expect join_home([]) == (0, printed)
}

test "whatever goes wrong in the first runs, an address that any of them printed is kept" {
  runs = simulate(() => tasks.map([1, 2], _ => sim.with_crashes(() => join_home([]))))
  Disk.restart(Sim.below(10))
  later = join_home([])
  expect later.0 == 0
  for run in runs { expect run == later or run == (1, "") }
}
