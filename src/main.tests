// These tests run the real main on a simulated machine.
import server/scenarios { CommandResult, run_command, start_command, write_file }

const catalog_json: [u8] = embed "../examples/catalog.json"
const upgrade_json: [u8] = embed "../examples/upgrade.json"
const blocked_json: [u8] = embed "../examples/blocked.json"

fn with_tool(scene: fn()) {
  scenarios.run(main, autostart: false, () => {
    write_file("catalog", catalog_json)
    write_file("upgrade", upgrade_json)
    write_file("blocked", blocked_json)
    scene()
  })
}

fn refused(message: Str) -> CommandResult {
  CommandResult { exit_code: 2, stderr: "upgrade-path: {message}\n" }
}

test "prints a plan" with scenarios {
  plan = """
    remove old-agent
    install firmware
    install kernel-2
    reboot
    install raid-2
    install kernel-3
    reboot
    """
  with_tool(() => {
    expect run_command("catalog upgrade") == CommandResult { stdout: plan + "\n" }
  })
}

test "picks up with a reboot pending" with scenarios {
  with_tool(() => {
    write_file(
      "pending",
      `
        {
          "installed": ["kernel-2", "raid-1"],
          "running": ["kernel-1", "raid-1"],
          "wanted": ["kernel-2", "raid-2"]
        }
        `,
    )
    expect run_command("catalog pending") == CommandResult { stdout: "reboot\ninstall raid-2\n" }
  })
}

test "explains a block, and prints no steps" with scenarios {
  why = """
    There is no path. A wanted patch can never be installed:
      can't install tls-3: it needs tls-2 installed and in effect first
      can't install tls-2: it's withdrawn
    There would be a path but for the withdrawal of [tls-2].
    """
  with_tool(() => {
    expect run_command("catalog blocked") == CommandResult { exit_code: 1, stderr: why + "\n" }
  })
}

test "there's no path if it would take booting into a withdrawn patch" with scenarios {
  patches = `
    {"patches": [
      {"name": "fw", "reboot": true},
      {"name": "mc-1", "reboot": true, "withdrawn": true},
      {"name": "mc-2", "reboot": true, "supersedes": ["mc-1"], "needs": ["NEED"]}
    ]}
    `
  request = `{"installed": ["mc-1"], "running": [], "wanted": ["WANTED"]}`
  (need, wanted) = each(("fw", "mc-1"), ("mc-1", "mc-2"))
  with_tool(() => {
    write_file("microcode", patches.replace("NEED", need))
    write_file("pending", request.replace("WANTED", wanted))
    found = run_command("microcode pending")
    expect found.exit_code == 1 and found.stdout == ""
    expect found.stderr.ends_with("There would be a path but for the withdrawal of [mc-1].\n")
  })
}

test "giving up is told apart from a block" with scenarios {
  why = """
    The search gave up early, so there may or may not be a path.
    To search for longer, raise --max-tries from 1.
    """
  with_tool(() => {
    write_file("hard", `{"installed": ["kernel-2", "raid-2"], "wanted": ["kernel-2", "raid-1"]}`)
    expect run_command("catalog hard").stderr.starts_with("There is no path.")
    expect run_command("catalog hard --max-tries 1")
      == CommandResult { exit_code: 3, stderr: why + "\n" }
  })
}

test "says so if it gave up on finding whether withdrawals are to blame" with scenarios {
  why = """
    There is no path. A wanted patch can never be installed:
      can't install tls-2: it's withdrawn
    A further search gave up early, so lifting withdrawals may or may not open a path.
    """
  with_tool(() => {
    write_file(
      "hard",
      `{"installed": ["kernel-2", "raid-2"], "wanted": ["kernel-2", "raid-1", "tls-2"]}`,
    )
    expect run_command("catalog hard --max-tries 1")
      == CommandResult { exit_code: 1, stderr: why + "\n" }
    expect not run_command("catalog hard").stderr.contains("gave up")
  })
}

test "bad input is refused, with the file that it's in" with scenarios {
  with_tool(() => {
    write_file("unknown", `{"installed": [], "wanted": ["kernel-9"]}`)
    write_file("partial", `{"installed": []}`)
    write_file("twice", `{"patches": [{"name": "a"}, {"name": "a"}]}`)
    expect run_command("x upgrade") == refused(`"x": no such file or folder`)
    expect run_command("catalog x") == refused(`"x": no such file or folder`)
    expect run_command("catalog unknown")
      == refused("unknown: the catalog has no patch named kernel-9")
    expect run_command("catalog partial")
      == refused(`partial: one of "wanted", "get" and "drop" is needed`)
    expect run_command("twice upgrade") == refused("twice: a is listed twice")
    expect run_command("catalog upgrade --max-tries 0").exit_code == 2
  })
}

test "a plan that can't be written is an error" with scenarios {
  with_tool(() => {
    process = start_command("catalog upgrade")
    process.close_output()
    expect process.wait_for_exit(1m) == 4
  })
}

// Runs a request that's written as in "installed=a,b get=c drop=".
fn ask(lists: Str, catalog: [u8] = catalog_json) -> CommandResult {
  fields = lists.words().map(list => {
    (field, some(names)) = list.cut('=') else panic("a list has a name")
    quoted = names.replace(",", " ").words().map(name => "\"{name}\"")
    "\"{field}\": [{quoted.join(", ")}]"
  })

  write_file("patches", catalog)
  write_file("request", "\{{fields.join(", ")}}")
  run_command("patches request")
}

fn printed(steps: Str, added: Str? = none) -> CommandResult {
  CommandResult {
    stdout: steps.replace(", ", "\n") + "\n",
    stderr: if added is some(names) { "Also added: [{names}].\n" } else { "" },
  }
}

fn blocked(why: Str) -> CommandResult { CommandResult { exit_code: 1, stderr: why + "\n" } }

const usual = "installed=kernel-1,raid-1,old-agent,tls-1"

test "gets a patch, adds what it needs, and keeps the rest" with scenarios {
  steps = "remove old-agent, install firmware, install kernel-2, reboot, install raid-2, "
    + "install kernel-3, reboot"
  with_tool(() => {
    expect ask("{usual} get=kernel-3 drop=old-agent") == printed(steps, "firmware, raid-2")
    expect ask("{usual} get=kernel-2") == printed("install kernel-2, reboot")
    expect ask("installed=kernel-2,raid-1 get=kernel-1 drop=old-agent") == CommandResult {}
  })
}

test "a block is explained in terms of the request" with scenarios {
  with_tool(() => {
    expect ask("{usual} get=kernel-3") == blocked("""
      There is no path. The machine can't end up with firmware or a replacement:
        must have firmware or a replacement: kernel-3 needs that
        can't have firmware: it conflicts with old-agent
        must have kernel-3 or a replacement: you asked to get it
        must have old-agent or a replacement: it's installed, and you didn't drop it
      """)
    expect ask("{usual} get=kernel-3 drop=old-agent hold=raid-1") == blocked("""
      There is no path. The machine can't end up with raid-1 or a replacement:
        must have raid-1 or a replacement: it's installed, and you didn't drop it
        can't have raid-1: matrix storage doesn't allow it with kernel-3
        can't have raid-2: it would replace raid-1, and raid-1 is held
        must have kernel-3 or a replacement: you asked to get it
      """)
    expect ask("{usual} get=tls-2") == blocked("""
      There is no path. The machine can't end up with tls-2 or a replacement:
        must have tls-2 or a replacement: you asked to get it
        can't install tls-2: it's withdrawn
        can't install tls-3: it needs tls-2 installed and in effect first
      There would be a path but for the withdrawal of [tls-2].
      """)
  })
}

const ssl_json = `
  {"patches": [
    {"name": "ssl-1"},
    {"name": "ssl-2", "supersedes": ["ssl-1"], "withdrawn": true},
    {"name": "ssl-3", "supersedes": ["ssl-2"], "reboot": false},
    {"name": "ssl-4", "supersedes": ["ssl-3"]}
  ]}
  `

test "the oldest replacement stands in, unless it's dropped or costs a reboot" with scenarios {
  with_tool(() => {
    expect ask("installed=ssl-1 get=ssl-2", ssl_json) == printed("install ssl-3", "ssl-3")
    expect ask("installed=ssl-1 get=ssl-2 drop=ssl-3", ssl_json)
      == printed("install ssl-4", "ssl-4")
    expect ask("installed=ssl-1 get=ssl-2", ssl_json.replace("false", "true"))
      == printed("install ssl-4", "ssl-4")
  })
}

test "a patch that's both got and dropped is superseded" with scenarios {
  with_tool(() => {
    expect ask("installed=ssl-2 get=ssl-2", ssl_json) == CommandResult {}
    expect ask("installed=ssl-2 drop=ssl-2", ssl_json) == printed("remove ssl-2")
    expect ask("installed=ssl-2 get=ssl-2 drop=ssl-2", ssl_json)
      == printed("install ssl-3", "ssl-3")
  })
}

test "to save a reboot, a dropped patch may be upgraded, or installed for a while" with scenarios {
  agents = `
    {"patches": [
      {"name": "agent-1", "reboot": true},
      {"name": "agent-2", "supersedes": ["agent-1"]}
    ]}
    `
  with_tool(() => {
    expect ask("installed=agent-1 drop=agent-1", agents) == printed("install agent-2", "agent-2")
    expect ask("installed=agent-1 drop=agent-1,agent-2", agents)
      == printed("install agent-2, remove agent-2")
  })
}

test "a hold may cost a reboot, or leave no path" with scenarios {
  libs = `
    {"patches": [
      {"name": "lib-1"},
      {"name": "lib-2", "supersedes": ["lib-1"]},
      {"name": "lib-3", "supersedes": ["lib-2"], "reboot": true},
      {"name": "app", "needs": ["lib-1"]}
    ]}
    `
  with_tool(() => {
    expect ask("installed=lib-2,app drop=lib-2", libs)
      == printed("remove app, remove lib-2, install lib-1, install app", "lib-1")
    expect ask("installed=lib-2,app drop=lib-2 hold=app", libs)
      == printed("install lib-3, reboot", "lib-3")

    found = ask("installed=lib-2,app wanted=lib-1,app hold=app", libs)
    expect found.exit_code == 1 and found.stderr.contains("app is held")
  })
}

test "a request that contradicts itself is refused" with scenarios {
  (lists, fault) = each(
    ("wanted=kernel-1,raid-1 get=", `"wanted" can't be given together with "get" or "drop"`),
    ("wanted=kernel-1,raid-1 drop=", `"wanted" can't be given together with "get" or "drop"`),
    ("hold=raid-1", `one of "wanted", "get" and "drop" is needed`),
    ("get=nope", "the catalog has no patch named nope"),
    ("drop=nope", "the catalog has no patch named nope"),
    ("get= hold=firmware", "firmware is held, but isn't both installed and in effect"),
    ("drop=tls-1 hold=tls-1", `tls-1 is held, but is in "drop"`),
  )
  with_tool(() => { expect ask("{usual} {lists}") == refused("request: {fault}") })
}

test "the steps that wait for a reboot come just before it" with scenarios {
  patches = `
    {"patches": [
      {"name": "kernel", "reboot": true},
      {"name": "ssh"},
      {"name": "microcode", "reboot": true},
      {"name": "editor"},
      {"name": "driver", "reboot": true, "needs": ["kernel"]},
      {"name": "monitor", "needs": ["kernel"]}
    ]}
    `
  with_tool(() => {
    expect ask("installed= wanted=kernel,ssh,microcode,editor", patches)
      == printed("install ssh, install editor, install kernel, install microcode, reboot")
    expect ask("installed= get=ssh,driver,monitor", patches) == printed(
      "install ssh, install kernel, reboot, install monitor, install driver, reboot",
      "kernel",
    )
    expect ask("installed=microcode,editor get=ssh drop=microcode hold=editor", patches)
      == printed("install ssh, remove microcode, reboot")
    expect ask("installed= get=editor,monitor", patches)
      == printed("install editor, install kernel, reboot, install monitor", "kernel")
  })
}

// With lib-1 ahead of it, app-2 would go too far.
const clash = `
  {"name": "app-1", "needs": ["lib-1"]},
  {"name": "app-2", "reboot": true, "supersedes": ["app-1"]},
  {"name": "app-3", "needs": ["app-1"], "supersedes": ["app-2"]},
  {"name": "lib-1"},
  {"name": "lib-2", "needs": ["lib-1"], "supersedes": ["lib-1"]}
  `

test "one clash leaves the rest of the plan in order" with scenarios {
  patches = `
    {"patches": [
      {"name": "kernel", "reboot": true},
      {"name": "ssh"},
      CLASH,
      {"name": "driver", "reboot": true, "needs": ["kernel"]},
      {"name": "monitor", "needs": ["kernel"]}
    ]}
    `
  steps = "install ssh, install kernel, install app-2, install lib-1, install lib-2, reboot, "
    + "install app-3, install monitor, install driver, reboot"
  with_tool(() => {
    expect ask("installed= get=ssh,driver,monitor,app-3,lib-2", patches.replace("CLASH", clash))
      == printed(steps, "kernel")
  })
}

test "an explanation goes past the needs that could be met, to the rule in the way" with scenarios {
  patches = `
    {"patches": [
      {"name": "db-1"},
      {"name": "migrator"},
      {"name": "db-2", "supersedes": ["db-1"], "needs": ["migrator"]},
      {"name": "db-3", "supersedes": ["db-2"], "needs": ["db-2"], "conflicts": ["migrator"]}
    ]}
    `
  request = each(
    "installed=db-2,migrator wanted=db-3",
    "installed=db-1 wanted=db-3",
    "installed=db-2,migrator get=db-3 drop=migrator",
  )
  why = """
    By the rules among them alone, the nearest they get to what's wanted is [], and from there:
      can't install db-3: it needs db-2 installed and in effect first
      can't install db-2: it needs migrator installed and in effect first
    By those rules, they could meet the need for db-2 by getting to [migrator, db-2], but from there:
      can't install db-3: the machine would be unsupported, as db-3 conflicts with migrator
      can't remove migrator: the machine would be unsupported, as db-2 needs migrator
    """
  with_tool(() => {
    found = ask(request, patches)
    expect found.exit_code == 1 and found.stdout == ""
    expect found.stderr.ends_with(why + "\n")
  })
}

test "a kept patch that was out when work stopped only comes back if it's got" with scenarios {
  patches = `
    {"patches": [
      {"name": "lib-1"},
      {"name": "lib-2", "supersedes": ["lib-1"]},
      {"name": "app", "needs": ["lib-1"]}
    ]}
    `
  with_tool(() => {
    expect ask("installed=lib-2 drop=lib-2", patches) == printed("remove lib-2")
    expect ask("installed=lib-2 drop=lib-2 get=app", patches)
      == printed("remove lib-2, install lib-1, install app", "lib-1")
  })
}

test "a pending removal is finished by a reboot, or undone without one" with scenarios {
  patches = `{"patches": [{"name": "fw", "reboot": true}]}`
  with_tool(() => {
    expect ask("installed= running=fw wanted=", patches) == printed("reboot")
    expect ask("installed= running=fw wanted=fw", patches) == printed("install fw")
  })
}

test "a pending withdrawn patch is kept, and blocks the way until it's dropped" with scenarios {
  patches = `{"patches": [{"name": "mc-1", "reboot": true, "withdrawn": true}, {"name": "ssh"}]}`
  with_tool(() => {
    expect ask("installed=mc-1 running= get=ssh", patches) == blocked("""
      There is no path. The machine can't end up with mc-1 or a replacement:
        must have mc-1 or a replacement: it's installed, and you didn't drop it
        can't reboot: mc-1 would take effect, and it's withdrawn
      There would be a path but for the withdrawal of [mc-1].
      """)
    expect ask("installed=mc-1 running= get=ssh drop=mc-1", patches)
      == printed("install ssh, remove mc-1")
  })
}

test "a block names every option that a kept patch conflicts with" with scenarios {
  patches = `
    {"patches": [
      {"name": "tls-1"},
      {"name": "tls-2", "supersedes": ["tls-1"]},
      {"name": "agent", "conflicts": ["tls-1", "tls-2"]}
    ]}
    `
  with_tool(() => {
    expect ask("installed=agent get=tls-1", patches) == blocked("""
      There is no path. The machine can't end up with agent or a replacement:
        must have agent or a replacement: it's installed, and you didn't drop it
        can't have agent: it conflicts with each of [tls-1, tls-2]
        must have tls-1 or a replacement: you asked to get it
      """)
  })
}

test "a block names every option that a matrix keeps a kept patch from" with scenarios {
  patches = `
    {
      "patches": [{"name": "db-1"}, {"name": "db-2", "supersedes": ["db-1"]}, {"name": "app"}],
      "supported": [{
        "name": "certified",
        "patches": ["db-1", "db-2", "app"],
        "combinations": [["db-1"], ["db-2"], ["app"]]
      }]
    }
    `
  with_tool(() => {
    expect ask("installed=app get=db-1", patches) == blocked("""
      There is no path. The machine can't end up with app or a replacement:
        must have app or a replacement: it's installed, and you didn't drop it
        can't have app: matrix certified doesn't allow it with any of [db-1, db-2]
        must have db-1 or a replacement: you asked to get it
      """)
  })
}

test "a block names every option that needs a dropped patch" with scenarios {
  patches = `
    {"patches": [
      {"name": "lib"},
      {"name": "app-1", "needs": ["lib"]},
      {"name": "app-2", "needs": ["lib"], "supersedes": ["app-1"]}
    ]}
    `
  with_tool(() => {
    expect ask("installed=lib,app-1 drop=lib", patches) == blocked("""
      There is no path. The machine can't end up with lib or a replacement:
        must have lib or a replacement: each of [app-1, app-2] needs that
        can't have lib: you asked to drop it
        must have app-1 or a replacement: it's installed, and you didn't drop it
      """)
  })
}

test "a patch may be named reboot" with scenarios {
  with_tool(() => {
    expect ask("installed= wanted=reboot", `{"patches": [{"name": "reboot", "reboot": true}]}`)
      == printed("install reboot, reboot")
  })
}
