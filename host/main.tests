// Runs the example host on a simulated machine.

import addr
import file_details
import io
import tasks
import server/scenarios {
  CommandResult, main_host, power_loss, read_file_bytes, run_command, write_file,
}
import ../tests/fixtures { a, address_for, b, c, key, l0, l1, link_local, p, saved_with_b }
import ../tests/messages { fifteen_prefixes, message, option }

fn in_fresh_folder(scene: fn()) {
  scenarios.run(main, autostart: false, () => {
    write_file("host.key", key)
    write_file("advertisement.bin", message([option(p)]))
    scene()
  })
}

fn prints(local: Str, global: Str) -> CommandResult {
  CommandResult { stdout: "{local} preferred forever/forever\n{global} preferred 35940/14340\n" }
}

test "an address that replaced a duplicate is still there after a restart" with scenarios {
  in_fresh_folder(() => {
    expect run_command("") == prints(l0, a)
    expect run_command(a) == prints(l0, b)
    expect run_command("") == prints(l0, b)
  })
}

test "a malformed advertisement is dropped, with a warning" with scenarios {
  in_fresh_folder(() => {
    write_file("advertisement.bin", message([option(p)])[..47])
    run = run_command("")
    expect run.exit_code == 0 and run.stdout == "{l0} preferred forever/forever\n"
    expect run.stderr.contains("dropped an advertisement")
  })
}

test "counters that were stored under another secret are refused, and kept" with scenarios {
  in_fresh_folder(() => {
    expect run_command(a) == prints(l0, b)
    before = read_file_bytes(counters_file)
    write_file("host.key", "sixteen byte kez")
    run = run_command("")
    expect run.exit_code == 1 and run.stdout == ""
    expect run.stderr.contains("those bytes are damaged, or were saved under another secret")
    expect read_file_bytes(counters_file) == before
  })
}

test "a copy that runs at the same time doesn't undo a move" with scenarios {
  in_fresh_folder(() => {
    runs = simulate(only: [], () => tasks.map([l0, ""], taken => run_command(taken)))
    expect runs[0] == prints(l1, a)
    expect runs[1] == prints(l0, a) or runs[1] == prints(l1, a)
    expect run_command("") == prints(l1, a)
  })
}

// A prefix's first four addresses, in the order of their counters.
fn first_addresses(prefix: Str) -> List<Text> {
  List.filled_by(4, counter => "{address_for(prefix, counter)}")
}

type Count = Int where 0 <= it <= 3

// How many of each prefix's first addresses the neighbors have.
data Taken { link_local: Count, global: Count }

fn run_among(taken: Taken) -> CommandResult {
  neighbors = first_addresses(link_local)[..taken.link_local] + first_addresses(p)[..taken.global]
  run_command(neighbors.join(" "))
}

// Returns the counter of the address that a run printed for this prefix, if it got that far.
fn printed_counter(run: CommandResult, prefix: Str) -> Int? {
  first_addresses(prefix).find_where(address => run.stdout.contains("{address} "))
}

test "whatever runs or fails, no start goes back from a printed address" (copies: [Taken; 3])
    with scenarios {
  set_time_limit(120s)
  in_fresh_folder(() => {
    var runs = simulate(() => tasks.map(copies, taken => run_among(taken)))

    // This one may print from counters that a stopped copy had only half stored.
    runs.push(run_command(""))
    power_loss()
    later = run_command("")
    expect later.exit_code == 0
    for run in runs {
      for prefix in [link_local, p] {
        if printed_counter(run, prefix) is some(printed) {
          expect printed_counter(later, prefix) is some(counter) and counter >= printed
        }
      }
    }
  })
}

test "counters that a failed run left behind are made to last before they're used" with scenarios {
  in_fresh_folder(() => {
    is_behind_link = each(false, true)
    if is_behind_link {
      main_host().run_function(() => {
        io.make_folders("elsewhere")
        file_details.make_symlink("elsewhere/counters", counters_file)
        io.sync_parent(counters_file)
      })
    }

    expect run_command("") == prints(l0, a)
    _ = simulate(except: [:power_loss, :torn_power_loss], () => run_command(a))
    next = run_command("")
    power_loss()
    expect next.exit_code == 0 and run_command("") == next
  })
}

test "a neighbor's address is given up, though it's spelled another way" with scenarios {
  (taken, expected) = each(
    ("2001:DB8:1:2:85CC:22A3:2F1B:43F9", prints(l0, b)),
    ("2001:0db8:0001:0002:85cc:22a3:2f1b:43f9", prints(l0, b)),
    ("fe80:0:0:0:de91:fc22:895a:ed27", prints(l1, a)),
  )
  in_fresh_folder(() => { expect run_command(taken) == expected })
}

test "a neighbor's IPv4 address collides with nothing" with scenarios {
  in_fresh_folder(() => { expect run_command("192.0.2.1") == prints(l0, a) })
}

test "an argument that isn't an address is named, and changes nothing" with scenarios {
  bad = each("nonsense", p, "{l0}%wlan0", "[{l0}]")
  in_fresh_folder(() => {
    if each(false, true) { expect run_command("") == prints(l0, a) }
    before = read_file_bytes(counters_file)
    run = run_command("{a} '{bad}'")
    expect run.exit_code == 2 and run.stdout == "" and run.stderr.contains(bad)
    expect read_file_bytes(counters_file) == before
    expect run_command("") == prints(l0, a)
  })
}

// A neighbor with one of the host's first addresses, and how it writes that address.
data Neighbor {
  is_link_local: Bool,
  counter: Int where 0 <= it <= 2,
  has_leading_zeros: [Bool; 8],
  has_capitals: [Bool; 8],
  has_double_colon: Bool,
  has_dotted_end: Bool,
}

fn Neighbor.prefix(self) -> Text {
  if @is_link_local { link_local } else { p }
}

fn Neighbor.spelling(self) -> Text {
  bytes = addr.parse(first_addresses(@prefix())[@counter])?.bytes() else panic("it's an address")
  var groups = List.filled_by(8, at => {
    digits = Int(bytes.load_be16(2 * at)).hex(if @has_leading_zeros[at] { 4 } else { 1 })
    if @has_capitals[at] { digits.upper_ascii() } else { digits }
  })

  if @has_dotted_end {
    groups = groups[..6] + [bytes[12..].map(byte => "{byte}").join(".")]
  }

  if @is_link_local and @has_double_colon { groups = [groups[0], ""] + groups[4..] }
  groups.join(":")
}

test "each prefix gets its first address that no neighbor has" (neighbors: List<Neighbor>)
    with scenarios {
  free = [link_local, p].map(prefix => {
    taken = neighbors.filter(other => other.prefix() == prefix).map(other => Int(other.counter))
    counter = [0, 1, 2, 3].first_where(n => not taken.has(n)) else panic("nobody has the last")
    first_addresses(prefix)[counter]
  })

  in_fresh_folder(() => {
    expect run_command(neighbors.map(other => other.spelling()).join(" "))
      == prints(free[0], free[1])
  })
}

fn mode_of(file: Path) -> Int? {
  main_host().run_function(() => file_details.metadata(file, follow: true)?.mode)
}

// Leaves what an earlier version of the host did, once it had been told that A is taken.
fn leave_readable_counters() {
  write_file(counters_file, saved_with_b)
  expect mode_of(counters_file) == some(0o644)
}

test "other users can't read the stored counters" with scenarios {
  in_fresh_folder(() => {
    expect run_command(a) == prints(l0, b)
    expect mode_of(counters_file) == some(0o600)
  })
}

test "counters that anyone could read still open, and are then private" with scenarios {
  (taken, expected) = each((b, c), ("", b))
  in_fresh_folder(() => {
    leave_readable_counters()
    expect run_command(taken) == prints(l0, expected)
    expect mode_of(counters_file) == some(0o600)
  })
}

test "counters whose mode can't be changed still open, with a warning" with scenarios {
  in_fresh_folder(() => {
    leave_readable_counters()
    FileControl.chmod_in.answer_next(:failed(:denied))
    run = run_command("")
    expect run.exit_code == 0 and run.stdout == prints(l0, b).stdout
    expect run.stderr.contains("others may read the counters")
  })
}

fn file_names() -> List<Text> { main_host().run_function(() => io.list_names(".")) }

test "wherever the host is stopped, other users can read no file that it made" with scenarios {
  in_fresh_folder(() => {
    main_host().edit_disk(disk => { disk.default_umask = 0 })
    before = file_names()
    _ = simulate(() => run_command("{l0} {a}"))
    for name in file_names() {
      if not before.has(name) { expect mode_of("./{name}") == some(0o600) }
    }
  })
}

// Runs the host, and also returns how many times it replaced a file.
fn run_counting_stores(arguments: Str) -> (CommandResult, Int) {
  before = Disk.publish.calls.size
  run = run_command(arguments)
  (run, Disk.publish.calls.size - before)
}

test "the counters are stored at the first start, and then only when they change" with scenarios {
  in_fresh_folder(() => {
    expect run_counting_stores("") == (prints(l0, a), 1)
    expect run_counting_stores(a) == (prints(l0, b), 1)

    write_file("advertisement.bin", fifteen_prefixes())
    (run, stores) = run_counting_stores("")
    expect run.exit_code == 0 and run.stdout.lines().size == 16
    expect stores == 0
  })
}

// One of a few prefixes, and how many of its first addresses the neighbors have.
data Advertised { subnet: Count, taken: Count }

test "over many starts, there's one store for each move" (starts: List<List<Advertised>>)
    with scenarios {
  in_fresh_folder(() => {
    expect run_command("") == prints(l0, a)
    var counters = Map<Text, Int>()
    for advertised in starts {
      before = copy counters
      var options = List<List<u8>>(), neighbors = List<Text>()
      for one in advertised {
        prefix = "fd00:{one.subnet}::/64"
        options.push(option(prefix))
        neighbors.extend(first_addresses(prefix)[..one.taken])
        counters[prefix] = max(counters.get(prefix) else 0, one.taken)
      }

      write_file("advertisement.bin", message(options))
      (run, stores) = run_counting_stores(neighbors.join(" "))
      expect run.exit_code == 0
      expect stores == counters.count((prefix, counter) => counter > (before.get(prefix) else 0))
    }
  })
}
