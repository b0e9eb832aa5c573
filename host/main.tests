// Runs the example host on a simulated machine.

import tasks
import server/scenarios { CommandResult, run_command, write_file }
import ../tests/messages { message, option }

const l0 = "fe80::de91:fc22:895a:ed27"
const l1 = "fe80::6c80:9c3b:6a8f:8a35"
const a = "2001:db8:1:2:85cc:22a3:2f1b:43f9"
const b = "2001:db8:1:2:a07f:3eb6:c17e:f7f1"

fn in_fresh_folder(scene: fn()) {
  scenarios.run(main, autostart: false, () => {
    write_file("host.key", "sixteen byte key")
    write_file("advertisement.bin", message([option("2001:db8:1:2::/64")]))
    scene()
  })
}

fn prints(link_local: Str, global: Str) -> CommandResult {
  CommandResult {
    stdout: "{link_local} preferred forever/forever\n{global} preferred 35940/14340\n",
  }
}

test "an address that replaced a duplicate is still there after a restart" with scenarios {
  in_fresh_folder(() => {
    expect run_command("") == prints(l0, a)
    expect run_command(a) == prints(l0, b)
    expect run_command("") == prints(l0, b)
  })
}

test "a copy that runs at the same time doesn't undo a move" with scenarios {
  in_fresh_folder(() => {
    runs = simulate(only: [], () => tasks.map([l0, ""], taken => run_command(taken)))
    expect runs[0] == prints(l1, a)
    expect runs[1] == prints(l0, a) or runs[1] == prints(l1, a)
    expect run_command("") == prints(l1, a)
  })
}
