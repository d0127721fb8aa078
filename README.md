# Upgrade path planner

A library and a small command that plan how a machine gets from its installed patches to a wanted set, or to any set with the patches that you ask for, with the fewest reboots and no spare steps. Every state on the way is supported, and a withdrawn patch is never installed or booted into.

    stet build
    tmp/main examples/catalog.json examples/upgrade.json

prints a step on each line:

    remove old-agent
    install firmware
    install kernel-2
    reboot
    install raid-2
    install kernel-3
    reboot

You needn't work out the whole final set. examples/get.json asks for one patch, drops one, and keeps the rest:

    {
      "installed": ["kernel-1", "raid-1", "old-agent", "tls-1"],
      "get": ["kernel-3"],
      "drop": ["old-agent"]
    }

That prints the same plan, and then says on standard error:

    Also added: [firmware, raid-2].

With examples/blocked.json as the request, it says on standard error:

    There is no path. A wanted patch can never be installed:
      can't install tls-3: it needs tls-2 installed and in effect first
      can't install tls-2: it's withdrawn
    There would be a path but for the withdrawal of [tls-2].

**The patches in "but for the withdrawal of" are enough together, but one of them may not be essential.** It may only save a reboot, for example. Before you chase one, try a copy of the catalog in which only the others are reinstated.

| Exit code | Meaning |
|-|-|
| 0 | The plan was printed. It's empty if there's nothing to do |
| 1 | There is no path |
| 2 | The input is wrong |
| 3 | The search gave up, so there may or may not be a path |
| 4 | The plan couldn't be written |

## The order of the steps
A *stretch* is the steps before the first reboot, between two reboots, or after the last. In each stretch, the *live* steps, on patches that take no reboot, come first. The *deferred* ones, on patches that take one, come last. So you can do the live work by day, and leave the kernel and the firmware for the maintenance window. Within each kind, the steps stay in the order that the planner found them, and no step moves to another stretch.

**A live step stays behind a deferred one if that order would break another rule,** and there's no message. For example, if `fw` is still pending and `agent` conflicts with it, `remove fw` comes before `install agent`, or a stray restart would boot both. The same goes if the order would leave a step spare, or an install going too far. Such a clash only holds back live steps on related patches, and the later live steps of their stretches. The rest of the plan is still put in order. If the machine starts out unsupported, the step that repairs it comes first, and the usual order holds after that.

## When there's no path
An explanation follows each need, and the replacements for it, to a cause. If a need could be met, it goes on to say what would block the way then. Here `db-3` needs and supersedes `db-2`:

    There is no path.
    The way is blocked among these patches: [migrator, db-2, db-3].
    By the rules among them alone, the nearest they get to what's wanted is [], and from there:
      can't install db-3: it needs db-2 installed and in effect first
      can't install db-2: it needs migrator installed and in effect first
    By those rules, they could meet the need for db-2 by getting to [migrator, db-2], but from there:
      can't install db-3: the machine would be unsupported, as db-3 conflicts with migrator
      can't remove migrator: the machine would be unsupported, as db-2 needs migrator

## The input
The **catalog** is a JSON file such as examples/catalog.json. Each of its `patches` has a `name`, which is one word, and may have:

| Field | Meaning |
|-|-|
| `needs` | Patches that have to be in effect before this one is installed, and for as long as it stays |
| `conflicts` | Patches that can't be on a machine with this one |
| `supersedes` | Patches that this one replaces, along with all that they supersede. It satisfies anything that needed them |
| `reboot` | If true, installing or removing it takes effect only at the next reboot |
| `withdrawn` | If true, it's never installed. If it's installed but not yet in effect, it has to be removed or replaced before any reboot |

**A patch that takes no reboot is trusted to replace those that it supersedes at once,** even if they take one. If it can't, the catalog has to mark it as taking a reboot, or a plan may be a reboot short.

`supported` is an optional list of support matrices. Each has a `name`, the `patches` that it governs, and the `combinations` of those that are allowed, where `[]` allows having none of them. A set of patches is supported if it fits every matrix, meets its own needs, and has no conflict and no patch beside one that supersedes it.

The **request** has `installed`, and either `wanted` or else one or both of `get` and `drop`. Each field is a list of patches:

| Field | Meaning |
|-|-|
| `installed` | What the machine has |
| `running` | What's in effect now, if work stopped with a reboot pending |
| `wanted` | Exactly what it should have at the end |
| `get` | Each of these has to be there at the end, or one that supersedes it. The plan adds whatever that takes |
| `drop` | None of these may be there at the end |
| `hold` | No step may touch these, which may cost reboots or leave no path. Each has to be installed and in effect, and can't be dropped or left out of `wanted` |

With `get` or `drop`, each installed patch that isn't dropped is kept, though it may be replaced by one that supersedes it, or taken out for a while. To prevent that, hold it. If a kept patch is in the way for good, there's no path, and the explanation names it so that you can drop it. No install goes further than it has to, and "Also added" lists any final patches that were in neither `installed` nor `get`.

**If work stops while a kept patch is out, planning again with `get` or `drop` won't bring it back, unless you add it to `get`.** What's kept goes by `installed`, which no longer has it.

NOTES.md has the finer rules, and the choices made where the spec is silent.

## The library
Call `planner.plan(catalog, start, goal)`, as examples/library.stet does. The goal's `target` is `:exactly(wanted)` or `:changes(get, drop)`, and it may have a `hold`. `Request.new` and `Request.parse` make a start and a goal from names, and refuse bad input. `plan` itself panics if a held patch isn't installed and in effect.

It returns `:planned(steps, end)`, where `end` is the final set, `:blocked(why)` or `:gave_up(min_reboots)`, as data that src/report.stet can put into words. The top of src/planner.stet says how it works.

## How much it can plan
Patches that only need and supersede each other usually take no search, and a catalog of 5,000 usually takes seconds or less. So do a thousand small, separate detours. It's slow where each step waits for the one before: a chain of 5,000 versions, or of 400 detours, takes a minute or more.

The patches that call for a detour are searched, and that work grows exponentially with how many are tangled together. For example, it gives up on rolling back a library if 16 patches that need it all have to be taken out and put back.

**Small catalogs can make the search give up, with `wanted` too.** One is a kernel upgrade where nine drivers have to be taken out first, which is 20 patches. NOTES.md lists others.

The same goes for `get` and `drop`, where patches that have nothing to do with the request take no search. But a reboot is only added once every end has been ruled out without it, so it gives up somewhat sooner than with `wanted`. That's likeliest where the versions of many packages differ in what they need and in whether they take a reboot.

`--max-tries N`, or `plan`'s `max_tries`, sets how many steps the search may try, including the search for withdrawals to blame. The default is 5,000,000. A step to a new state with many patches counts as several, so the limit bounds the search's memory too. Leaving out spare steps, scaling back installs, ordering the steps and picking an end to head for take no tries. The limit isn't on time, and each try is slower in a catalog with many matrices.

## What's proved, and what's tested
The proofs cover the runs that end without a panic, and rely on the claims of Stet's own libraries, such as json and graph. A *valid* plan is one that keeps the first five rules under "The answer". The exact terms are in src/meaning.stet, src/input_meaning.stet, src/blockage_meaning.stet and src/output_meaning.stet, with a few in src/goal.stet and src/verify.stet.

**The input**
- The catalog that's loaded is the one that was written: each patch's name, needs and conflicts, whether it's withdrawn or takes a reboot, and each matrix. One patch supersedes another just when a chain of `supersedes` leads from it to the other.
- The request's `installed`, `running`, `wanted`, `get`, `drop` and `hold` are just the patches that it names.
- A catalog whose JSON has the right shape is refused just when it names an unknown patch or contradicts itself, as NOTES.md lists.
- A request whose JSON has the right shape is refused just when it names an unknown patch, has `wanted` together with `get` or `drop`, has none of the three, or holds a patch that it may not.

**The answer,** as `plan` returns it
- After each step of a plan, the machine is supported, both as it runs and as it would be after a reboot.
- No step installs a withdrawn patch, or one whose needs aren't yet in effect.
- No step, not even a reboot, brings a withdrawn patch into effect.
- No step touches a held patch, so each is installed and in effect after every step.
- The plan ends with no reboot pending, at the final set that's returned. With `wanted`, that's exactly those patches. With `get` or `drop`, it has all that you asked for and all that you kept, or their replacements, and nothing that you dropped.
- No valid plan, to any end that the request allows, has fewer reboots.
- No step is spare. Leave out any one, or an install and a removal of one patch, and the rest, in the same order, isn't a valid plan to any such end. A different plan may still be shorter, or add fewer patches.
- With `get` or `drop`, no install goes too far. Swap it for the install or the removal of a patch that its patch supersedes, and the plan isn't valid.
- In each stretch, the live steps come before the deferred ones, if the whole plan can be put in that order without breaking a rule above or changing the final patches. **If even one step can't, nothing is proved about how much of the plan is in order,** in any stretch.
- Ordering a plan keeps each stretch's steps, the order within each kind, and the final patches.
- If it says that there's no path, there is none. If it gives up, the least number of reboots that it reports is true.
- The planner's own checks of each plan and of its number of reboots, which would panic, never fail.

**The reasons for a block,** as the data that `plan` returns
- A need, conflict, superseding or matrix that's named is really broken, and a patch that's called withdrawn is.
- If a patch "can never be installed" or "can never take effect", no steps can do that. If it's said to lack a need, neither that need nor a replacement for it can ever take effect.
- With `get` or `drop`, each "must have" and "can't have" holds of every end that the request allows, and the reason beside it is true. A patch that's called held, kept, dropped or asked for really is.
- At a dead end ("The way is blocked among these patches"), no allowed steps get those patches to what's wanted, or nearer to it than is shown. With `get` or `drop`, what's wanted includes what the planner works out from your request. Each step that's listed is refused from the state that it's listed under, whatever other patches the machine has, or else it would touch a patch that's held.
- Where a dead end says that an install needs a patch first, it also says why that patch and each replacement for it can't be installed from that state. It only leaves out those that are installed there, or that the rules among its patches allow.
- If any allowed steps could get such a need installed and in effect, the dead end has a state that meets it. A state that's said to meet a need does.
- A dead end says that the machine is unsupported already just when it is. It says that one of its patches has to go before any reboot just when that patch is withdrawn, installed and not yet in effect.
- There would be a plan if the patches in "but for the withdrawal of" weren't withdrawn. If none are blamed, then either it says that the search for them gave up, or lifting withdrawals would open no path.

**The command**
- It plans for the catalog and the request in the two files that it's given.
- Apart from `--help`, all that it writes to standard output is one valid plan, with the fewest reboots, no spare step and no install that goes too far. That has one line for each step, and no line could stand for another step.
- With `get` or `drop`, "Also added" is made from just those patches of `plan`'s final set that were in neither `installed` nor `get`. It's printed after the plan whenever there are any.
- Having answered, it exits with 0 only if the whole plan was written, and with 1 only if there's no path. If the search gave up, it says so and exits with 3, and no message begins "There is no path".

These are only tested:
- That the planner finds an answer, and doesn't run forever, give up needlessly or panic in some other way, as it would if it couldn't pick the next patches to search. It's compared with a brute-force model on thousands of small random catalogs, with every kind of request and many with withdrawn patches pending, and on tangled ones of about 10 patches. Tangled ones of up to 36, whose plans join many searched groups, are compared with a plan that's known. It's also run on catalogs of thousands.
- That a plan which can't be put wholly in order is put in order as far as NOTES.md says, and in about the time that it took to find. Unrelated steps are slipped into thousands of drawn plans, with and without a repair, and none may be held back. That ordering always finds a step to hold back is checked on every call, and it would panic if it didn't.
- That the command prints the very plan that `plan` returned. So for the command, the order of the steps is only tested, and so is that "Also added" matches the printed steps.
- That the command accepts well-formed files, refuses unknown fields, and names the right fault in bad ones.
- That an explanation is full enough: it lists each step that would lead on from a dead end, says what blocks the way from each state that meets a need, gives another reason for a patch that can't go in even with all its needs met, shows only states that the search did reach, and names the hold or the kept patch that's the cause.
- The wording of the explanations, of the "Also added" line, and of the number of reboots after giving up.
