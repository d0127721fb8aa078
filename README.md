# Upgrade path planner

This program tells a server administrator how to get a machine from the patches that it has to the ones that it should have. You give it a catalog of patches and a request, and it prints the installs, removals and reboots to carry out, or explains why there's no way. It only plans, and never changes the machine.

A plan has the fewest reboots possible, and no step that you could leave out. The machine is supported after every step, so work can stop anywhere, and a withdrawn patch is never installed or booted into. The planner is both a command and a Stet library.

## Planning an upgrade
In examples/catalog.json, `kernel-3` needs `firmware`, which conflicts with `old-agent`, and each kernel is only supported with certain RAID drivers. The request in examples/get.json says what's installed, asks for `kernel-3`, and gives up `old-agent`:

    {
      "installed": ["kernel-1", "raid-1", "old-agent", "tls-1"],
      "get": ["kernel-3"],
      "drop": ["old-agent"]
    }

Build the command in the project's top folder, and give it the two files:

    stet build
    tmp/main examples/catalog.json examples/get.json

It prints the plan, with a step on each line:

    remove old-agent
    install firmware
    install kernel-2
    reboot
    install raid-2
    install kernel-3
    reboot

Everything else goes to standard error. Here it lists the final patches that you neither had nor asked for:

    Also added: [firmware, raid-2].

If you know exactly which patches you want at the end, you can list those instead, as examples/upgrade.json does. The exit code says how the run ended:

| Exit code | Meaning |
|-|-|
| 0 | The plan was printed. It's empty if there's nothing to do. |
| 1 | There is no path. |
| 2 | The input is wrong. |
| 3 | The search gave up, so there may or may not be a path. |
| 4 | The plan couldn't be written. |

## Writing a catalog
A catalog is a JSON file. Each of its `patches` has a `name`, which is one word, and may have these fields:

| Field | Meaning |
|-|-|
| `needs` | These patches have to be in effect before this one is installed, and for as long as it stays. |
| `conflicts` | These patches can't be on a machine with this one. |
| `supersedes` | This patch replaces these, along with all that they supersede, and satisfies anything that needed them. |
| `reboot` | If it's true, installing or removing the patch takes effect only at the next reboot. |
| `withdrawn` | If it's true, the patch is never installed or booted into. |

**A patch that takes no reboot is trusted to replace those that it supersedes at once,** even if they take one. If it can't, the catalog has to mark it as taking a reboot, or a plan may be a reboot short.

A catalog may also list support matrices, under `supported`. Each has a `name`, the `patches` that it governs, and the `combinations` of those that are allowed, where `[]` allows having none of them. A set of patches is supported if it fits every matrix, meets its own needs, and has no conflict and no patch beside one that supersedes it.

## Writing a request
A request has `installed`, and either `wanted` or else one or both of `get` and `drop`. Each field is a list of patches:

| Field | Meaning |
|-|-|
| `installed` | The machine has these. |
| `running` | These are in effect now. You only need it if work stopped with a reboot pending. |
| `wanted` | The machine should end with exactly these. The rest are removed, and a newer patch doesn't stand in for a wanted one. |
| `get` | Each of these has to be there at the end, or one that supersedes it. The plan adds whatever that takes. |
| `drop` | None of these may be there at the end. |
| `hold` | No step may touch these, which may cost reboots or leave no path. Each has to be installed and in effect, and can't be dropped or left out of `wanted`. |

With `get` or `drop`, each installed patch that isn't dropped is kept, though it may be replaced by one that supersedes it, or taken out for a while. To prevent that, hold it. If a kept patch is in the way for good, there's no path, and the explanation names it so that you can drop it.

**If work stops while a kept patch is out, planning again with `get` or `drop` won't bring it back, unless you add it to `get`.** What's kept goes by `installed`, which no longer has it.

## Reading the answer
### The order of the steps
A *stretch* is the steps before the first reboot, between two reboots, or after the last. In each stretch, the *live* steps, on patches that take no reboot, come first. The *deferred* ones, on patches that take one, come last. So you can do the live work by day, and leave the kernel and the firmware for the maintenance window.

**A live step stays behind a deferred one if that order would break another rule,** and there's no message. For example, if `fw` is still pending and `agent` conflicts with it, `remove fw` comes before `install agent`, or a stray restart would boot both.

### When there's no path
An explanation follows each need, and the replacements for it, to one cause. There may be others behind it. With examples/blocked.json as the request, the command says:

    There is no path. A wanted patch can never be installed:
      can't install tls-3: it needs tls-2 installed and in effect first
      can't install tls-2: it's withdrawn
    There would be a path but for the withdrawal of [tls-2].

The last line names the withdrawn patches that a plan with the fewest reboots would install or boot into. If the search for those gives up, that line says so instead, and the exit code is still 1.

**The patches in "but for the withdrawal of" are enough together, but one of them may not be essential.** It may only save a reboot, for example. Before you chase one, try a copy of the catalog in which only the others are reinstated.

An explanation that says "The way is blocked among these patches" is a *dead end*. It shows how near those patches can get to what you asked for, and why each step from there is refused.

### When the search gives up
Patches that only need and supersede each other usually take no search, and a catalog of 5,000 usually takes seconds or less. So do a thousand small, separate detours. It's slow where each step waits for the one before: a chain of 5,000 versions, or of 400 detours, takes a minute or more.

The patches that call for a detour are searched, and that work grows exponentially with how many are tangled together. A search that gives up prints no plan, not even one that might be the best.

**Small catalogs can make the search give up, with `wanted` too.** Four packages of eight versions can be enough, where a kernel and a driver climb a matrix together and kernels on the way need the other two. So can each of these:
- A kernel is upgraded, and nine drivers have to be taken out first, which is 20 patches.
- A library is rolled back, and 16 patches that need it have to be taken out and put back.
- A patch is removed that 18 separate ones supersede, and all take a reboot.
- An app needs the old versions of seven libraries, and only it and their wanted new versions take a reboot.
- A service pack supersedes 16 hotfixes, which each conflict with a tool that it needs.

With `get` or `drop`, patches that have nothing to do with the request take no search. But a reboot is only added once every end has been ruled out without it, so it gives up somewhat sooner than with `wanted`. That's likeliest where the versions of many packages differ in what they need and in whether they take a reboot.

`--max-tries N` sets how many steps the search may try, including the search for withdrawals to blame. The default is 5,000,000. A step to a new state with many patches counts as several, so the limit bounds the search's memory too. It doesn't bound time: only searching takes tries, and each is slower in a catalog with many matrices.

NOTES.md has the finer rules, and the choices made where the spec is silent.

## Using the library
Call `planner.plan(catalog, start, goal)`, as examples/library.stet does. It also takes `max_tries`. The goal's `target` is `:exactly(wanted)` or `:changes(get, drop)`, and it may have a `hold`. `Request.new` and `Request.parse` make a start and a goal from names, and refuse bad input. `plan` itself panics if a held patch isn't installed and in effect.

It returns `:planned(steps, end)`, where `end` is the final set, `:blocked(why)` or `:gave_up(min_reboots)`, as data that src/report.stet can put into words. The top of src/planner.stet says how it works.

## What's proved, and what's only tested
`stet prove` checks the proofs, and `stet test --scripts` runs the tests. The proofs cover the runs that end without a panic, and rely on the claims of Stet's own libraries, such as json and graph. Their exact terms start in src/meaning.stet.

These things are proved:
- **The input is read as you wrote it.** JSON of the right shape is refused just when it names an unknown patch, contradicts itself, or breaks the rules above for a request.
- **A plan is valid.** After each step the machine is supported, both as it runs and as it would be after a reboot. No step installs a patch before its needs are in effect, installs or boots into a withdrawn patch, or touches a held one. The plan ends as you asked, with no reboot pending.
- **No valid plan has fewer reboots,** to any end that the request allows.
- **No step is spare.** Without any one step, or an install and a removal of one patch, the rest isn't a valid plan. With `get` or `drop`, no install can be swapped for a step on a patch that it supersedes. A different plan may still be shorter, or add fewer patches.
- **Live steps come first in each stretch of the plan that `plan` returns,** if the whole plan can be put in that order without breaking a rule above or changing the final patches. **If even one step can't, nothing is proved about how much of the plan is in order,** in any stretch.
- **If it says that there's no path, there is none.** If it gives up, it says so, and the least number of reboots that it finds is true.
- **Each reason that `plan` returns for a block is true,** including the withdrawals that it blames. If an install at a dead end lacks a need that could be met, a state that meets it is shown.
- **The command prints one valid plan,** with the fewest reboots and no spare step, for the two files that it's given. Having answered, it exits with 0 only if the whole plan was written, and with 1 only if there's no path.

These things are only tested:
- The planner finds an answer, and doesn't run forever, give up needlessly or panic. It's compared with a brute-force model on thousands of small random catalogs, and with known plans on tangled ones of up to 36 patches. It's also run on catalogs of thousands.
- A plan that can't be put wholly in order is put in order as far as NOTES.md says, and in about the time that it took to find. That ordering always finds a step to hold back is checked on every call, and it would panic if it didn't.
- The command prints the very plan that `plan` returned. So the printed order is only tested, and so is that "Also added" matches the printed steps.
- The command accepts well-formed files, refuses unknown fields, and names the right fault in bad ones.
- An explanation is full enough, shows only states that the search did reach, and names the hold or the kept patch that's the cause.
- The messages are worded rightly, including the number of reboots after giving up.
