# Reviews
Each review says what was so at its commit. The bugs below have since been fixed, but for the `null` list, which is now a rule. NOTES.md and README.md have the owner's answers.

## 2027-01-07, second review, at 2b9eb95
There are two more bugs, both in how a block is explained. In each, "no path" is the right verdict. The code hasn't changed since the first review, below, so its bugs are still open. I looked where it didn't, and left the order of steps alone.

**What I tried**
- 117,000 random catalogs of 2 to 7 patches, of which 22,000 were blocked. I checked each explanation for an empty list of steps, a need that leads nowhere, and an unnamed hold or kept patch that's the cause. Only the second turned up, 91 times.
- 1,400 catalogs like a distribution's, of 8 to 1,000 packages in 2 to 6 versions, with stepping stones, withdrawals, conflicts or matrices. None panicked. Three took over 30 s, each with 200 matrices and 5,000 patches or more. I ran two of them to the end: one was planned in 37 s, and one gave up after 57 s.
- About 65 shapes at growing sizes, most up to 1,600 or more, such as service packs, cumulative updates, rollbacks, many holds and unsupported starts. Also a chain of 20,000 needs, which took 101 s.
- Planning again after work has stopped, odd values of `--max-tries`, a byte order mark, deeply nested JSON, swapped files and a closed output.

### Bug 1: an explanation can leave out the rule that blocks the way
    {"patches": [
      {"name": "db-1"},
      {"name": "migrator"},
      {"name": "db-2", "supersedes": ["db-1"], "needs": ["migrator"]},
      {"name": "db-3", "supersedes": ["db-2"], "needs": ["db-2"], "conflicts": ["migrator"]}
    ]}

    {"installed": ["db-2", "migrator"], "wanted": ["db-3"]}

**The right answer** says that `db-3` conflicts with `migrator`, which can't go while `db-2` is there. Without that conflict, the plan is `install db-3`, `remove migrator`. SPEC.md says that the planner "explains what blocks the way", and README.md that an explanation "follows needs to their cause".

**The program** never mentions the conflict. It names just two needs, both of which this machine already meets:

    There is no path.
    The way is blocked among these patches: [migrator, db-2, db-3].
    By the rules among them alone, the nearest they get to what's wanted is [], and from there:
      can't install db-3: it needs db-2 installed and in effect first
      can't install db-2: it needs migrator installed and in effect first

It says the same if only `db-1` is installed. Someone who takes that as advice can install `migrator` and `db-2`, which replaces `db-1`, and is then given the same five lines again.

### Bug 2: an explanation ignores the replacement for a withdrawn need
    {"patches": [
      {"name": "tls-1"},
      {"name": "tls-2", "supersedes": ["tls-1"], "withdrawn": true},
      {"name": "tls-2a", "supersedes": ["tls-2"], "conflicts": ["agent"]},
      {"name": "tls-3", "supersedes": ["tls-2a"], "needs": ["tls-2"]},
      {"name": "agent"}
    ]}

    {"installed": ["tls-1", "agent"], "wanted": ["tls-3", "agent"], "hold": ["agent"]}

**The right answer** also says that `tls-2a` can't be installed, as it conflicts with `agent`. The publisher has reissued `tls-2` as `tls-2a`, which meets the need, and README.md says that an explanation "lists each step that would lead on from a dead end". It's the one cause that the user can do something about: without the hold, the plan is `remove agent`, `install tls-2a`, `install tls-3`, `install agent`.

**The program** mentions the hold, but not the conflict or the step that it stops, so the withdrawal looks like the whole cause:

    There is no path.
    The way is blocked among these patches: [tls-2, tls-2a, tls-3, agent].
    agent is held, so no step may remove or replace it.
    By the rules among them alone, the nearest they get to what's wanted is [agent], and from there:
      can't install tls-3: it needs tls-2 installed and in effect first
      can't install tls-2: it's withdrawn
    There would be a path but for the withdrawal of [tls-2].

### For the owner to decide
These are allowed by the spec or already written down, but could hurt a user.
1. **If work stops, planning again with `get` or `drop` can lose a kept patch, with no warning.** `lib-2` supersedes `lib-1`, which `app` needs. With `lib-2` and `app` installed and `lib-2` dropped, the plan is `remove app`, `remove lib-2`, `install lib-1`, `install app`. Stop after the first step, bring `installed` up to date and ask again: the plan is just `remove lib-2`, and `app` never comes back. Should README.md say to resume with `wanted`, and should the command print the final set for that?
2. **Dropping a patch can upgrade it instead.** `agent-1` takes a reboot. `agent-2` supersedes it, takes none and needs `telemetry`. With `agent-1` installed and dropped, the plan is `install telemetry`, `install agent-2`, which saves the reboot of `remove agent-1`. Both stay, and are listed under "Also added". Is that what `drop` should mean?
3. **It gives up on 15 patches that only need and supersede each other.** Each of seven libraries has an old version that takes no reboot, and a new one that supersedes it and takes one. `app` takes a reboot and needs the seven old ones. Nothing is installed, and `app` and the new ones are wanted. The plan is to install the old ones, `app` and the new ones, and reboot. It finds that for six libraries, and exits with 3 for seven. It also gave up on 19 of the 192 generated catalogs of 400 or 1,000 packages with no conflict or matrix, always where a package's versions differed in whether they take a reboot. README.md warns of that for `get` and `drop`, but it happens with `wanted` too. Should these be planned without a search?
4. **It gives up on a plan of five steps because of patches that nobody has or wants.** `sp` supersedes 16 hotfixes, which each conflict with `tool`. `sp` needs `tool`, which needs `loader`, and only `sp` and `loader` take a reboot. With nothing installed, getting `sp` takes `install loader`, `reboot`, `install tool`, `install sp`, `reboot`. It finds that with 15 hotfixes, and exits with 3 with 16, or with 17 if the request uses `wanted`. Is that acceptable?

## 2027-01-07, at 2234e7a
There are four bugs. None gives an unsafe plan, a reboot too many or a false "no path".

**What I tried**
- 560,000 random catalogs of 3 to 24 patches, with every kind of request, pending reboots and unsupported starts. I replayed each plan in a model of my own, and compared about a quarter of the answers, the smallest, with brute force. There was no panic, invalid plan, spare step or wrong number of reboots.
- 400,000 more with an unrelated `kernel` and `ssh` added, to see whether those stay in order.
- 20,000 against the program from before ordering (ea404a6). The stretches, messages and exit codes were the same, and so was a second run.
- Catalogs of up to 2,000 patches in shapes such as long chains, rollups and many users of one library.
- Files that are cut short, doubled, empty, linked or piped, repeated and misspelled fields, odd names, a full disk, and library calls with odd holds and limits.

### Bug 1: one clash can leave the whole plan out of order
    {"patches": [
      {"name": "kernel", "reboot": true},
      {"name": "ssh"},
      {"name": "app-1", "needs": ["lib-1"]},
      {"name": "app-2", "reboot": true, "supersedes": ["app-1"]},
      {"name": "app-3", "needs": ["app-1"], "supersedes": ["app-2"]},
      {"name": "lib-1"},
      {"name": "lib-2", "needs": ["lib-1"], "supersedes": ["lib-1"]},
      {"name": "driver", "reboot": true, "needs": ["kernel"]},
      {"name": "monitor", "needs": ["kernel"]}
    ]}

    {"installed": [], "get": ["ssh", "driver", "monitor", "app-3", "lib-2"]}

**The right answer** has `install ssh` before `install kernel`, and `install monitor` before `install driver`, as in the ticket's case 2. Only `lib-1` has a reason to stay behind `app-2`, which would otherwise go too far. README.md and NOTES.md say that the rest of such a plan is still put in order, and that only live steps on related patches, and the later ones of their stretch, stay behind. This plan keeps every rule: `install ssh`, `install kernel`, `install app-2`, `install lib-1`, `install lib-2`, `reboot`, `install app-3`, `install monitor`, `install driver`, `reboot`.

**The program** orders nothing, in either stretch, and exits with 0: `install kernel`, `install ssh`, `install app-2`, `install lib-1`, `install lib-2`, `reboot`, `install app-3`, `install driver`, `install monitor`, `reboot`. With the five `app` and `lib` patches listed after `p1` to `p1000` of the ticket's case 6, and all of those asked for too, all 500 unrelated live steps stay behind a pending reboot. That's just what the ticket complained of.

### Bug 2: ordering takes minutes on a plan that's found in under a second
The catalog has, in this order:
- `d1` to `d2000`, which each take a reboot. `d2000` needs `lib-2`, and the others need `lib-1`.
- `lib-1`, then `lib-2`, which supersedes it, then `lib-3`, which supersedes `lib-2` and needs `lib-1`.

Nothing is installed, and the request is to get `d1` to `d2000` and `lib-3`.

**The right answer** is `install lib-2`, `install d1` to `install d2000`, `install lib-3`, `reboot`, in seconds at most. The ticket says that planning is about as fast as before. README.md says that 5,000 patches which only need and supersede each other usually take seconds or less, and this plan is no chain and has no detour.

**The program** prints that plan after 395 s. Before ordering, it printed the same one in 0.6 s. With 1,000 drivers it takes 55 s (was 0.1 s), and with 500, 6 s (was 0.1 s). If it's the first of 1,000 that needs `lib-2` and not the last, it takes 0.1 s.

### Bug 3: a plan that begins with a repair can be left out of order
    {"patches": [
      {"name": "kernel", "reboot": true},
      {"name": "ssh"},
      {"name": "a"},
      {"name": "b"},
      {"name": "fw", "reboot": true, "conflicts": ["a", "b"]}
    ]}

    {"installed": ["a", "b", "fw"], "running": ["a", "b"], "wanted": ["kernel", "ssh", "b"]}

**The right answer** is `remove fw`, `remove a`, `install ssh`, `install kernel`, `reboot`. `remove fw` has to be first, as it repairs the machine. After that, NOTES.md says that a live step "goes ahead of as many deferred ones as it safely can". The program does order it so if `a` is wanted in place of `b`.

**The program** prints `remove fw`, `remove a`, `install kernel`, `install ssh`, `reboot`.

### Bug 4: a `null` list in the catalog is refused
The catalog is `{"patches": [{"name": "a", "needs": null}]}`, and the request is `{"installed": [], "wanted": ["a"]}`.

**The right answer** is `install a`, since NOTES.md says that "a list that's `null` counts as left out". If that's meant for the request alone, NOTES.md should say so.

**The program** says `"patches[0].needs": is null`, and exits with 2. The same goes for `conflicts`, `supersedes` and `supported`.

### For the owner to decide
These are allowed by the spec or already written down, but could hurt a user.
1. **It gives up on an ordinary kernel upgrade with nine drivers.** `k2` supersedes `k1`. Each old driver conflicts with `k2`, and has a new version that supersedes it and needs `k2`. All take a reboot. From `k1` and the old drivers to `k2` and the new ones, the plan is to remove the old drivers, install `k2`, reboot, install the new ones and reboot. It finds that for 8 drivers, and exits with 3 for 9, which is 20 patches. If the drivers take no reboot, it gives up at 15. README.md's only example is a rollback with 16 users. Should this common shape be planned without a search?
2. **It gives up on `remove base`, `reboot`** if 18 separate patches each supersede `base`, and all take a reboot. Only `base` is installed, and nothing is wanted. Is that acceptable?
3. **A plan may install a patch that you dropped, to save a reboot.** `old` takes a reboot, and `hotfix` supersedes it and takes none. With `old` installed and both dropped, the plan is `install hotfix`, `remove hotfix`, with no reboot. If a patch is dropped because it's harmful, nothing in the request can keep it off the machine. Should `drop` do that?
4. **Nothing is printed when a live step stays behind a deferred one,** as the open question in NOTES.md says. So someone who trusts the order isn't warned, and bugs 1 and 3 are silent too.
