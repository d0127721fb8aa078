# Reviews

## 2027-01-07, at 2234e7a
There are four bugs. None gives an unsafe plan, a reboot too many or a false "no path".

**What I tried**
- 560,000 random catalogs of 3 to 24 patches, with every kind of request, pending reboots and unsupported starts. I replayed each plan in a model of my own, and compared about a quarter of the answers, the smallest, with brute force. There was no panic, invalid plan, spare step or wrong number of reboots.
- 400,000 more with an unrelated `kernel` and `ssh` added, to see whether those stay in order.
- 20,000 against the program from before ordering (ea404a6). The stretches, messages and exit codes were the same, and so was a second run.
- Catalogs of up to 2,000 patches in shapes such as long chains, rollups and many users of one library.
- Files that are cut short, doubled, empty, linked or piped, repeated and misspelled fields, odd names, a full disk, and library calls with odd holds and limits.

### Bug 1: one clash can leave the whole plan out of order
    {"patches": [
      {"name": "kernel", "reboot": true},
      {"name": "ssh"},
      {"name": "app-1", "needs": ["lib-1"]},
      {"name": "app-2", "reboot": true, "supersedes": ["app-1"]},
      {"name": "app-3", "needs": ["app-1"], "supersedes": ["app-2"]},
      {"name": "lib-1"},
      {"name": "lib-2", "needs": ["lib-1"], "supersedes": ["lib-1"]},
      {"name": "driver", "reboot": true, "needs": ["kernel"]},
      {"name": "monitor", "needs": ["kernel"]}
    ]}

    {"installed": [], "get": ["ssh", "driver", "monitor", "app-3", "lib-2"]}

**The right answer** has `install ssh` before `install kernel`, and `install monitor` before `install driver`, as in the ticket's case 2. Only `lib-1` has a reason to stay behind `app-2`, which would otherwise go too far. README.md and NOTES.md say that the rest of such a plan is still put in order, and that only live steps on related patches, and the later ones of their stretch, stay behind. This plan keeps every rule: `install ssh`, `install kernel`, `install app-2`, `install lib-1`, `install lib-2`, `reboot`, `install app-3`, `install monitor`, `install driver`, `reboot`.

**The program** orders nothing, in either stretch, and exits with 0: `install kernel`, `install ssh`, `install app-2`, `install lib-1`, `install lib-2`, `reboot`, `install app-3`, `install driver`, `install monitor`, `reboot`. With the five `app` and `lib` patches listed after `p1` to `p1000` of the ticket's case 6, and all of those asked for too, all 500 unrelated live steps stay behind a pending reboot. That's just what the ticket complained of.

### Bug 2: ordering takes minutes on a plan that's found in under a second
The catalog has, in this order:
- `d1` to `d2000`, which each take a reboot. `d2000` needs `lib-2`, and the others need `lib-1`.
- `lib-1`, then `lib-2`, which supersedes it, then `lib-3`, which supersedes `lib-2` and needs `lib-1`.

Nothing is installed, and the request is to get `d1` to `d2000` and `lib-3`.

**The right answer** is `install lib-2`, `install d1` to `install d2000`, `install lib-3`, `reboot`, in seconds at most. The ticket says that planning is about as fast as before. README.md says that 5,000 patches which only need and supersede each other usually take seconds or less, and this plan is no chain and has no detour.

**The program** prints that plan after 395 s. Before ordering, it printed the same one in 0.6 s. With 1,000 drivers it takes 55 s (was 0.1 s), and with 500, 6 s (was 0.1 s). If it's the first of 1,000 that needs `lib-2` and not the last, it takes 0.1 s.

### Bug 3: a plan that begins with a repair can be left out of order
    {"patches": [
      {"name": "kernel", "reboot": true},
      {"name": "ssh"},
      {"name": "a"},
      {"name": "b"},
      {"name": "fw", "reboot": true, "conflicts": ["a", "b"]}
    ]}

    {"installed": ["a", "b", "fw"], "running": ["a", "b"], "wanted": ["kernel", "ssh", "b"]}

**The right answer** is `remove fw`, `remove a`, `install ssh`, `install kernel`, `reboot`. `remove fw` has to be first, as it repairs the machine. After that, NOTES.md says that a live step "goes ahead of as many deferred ones as it safely can". The program does order it so if `a` is wanted in place of `b`.

**The program** prints `remove fw`, `remove a`, `install kernel`, `install ssh`, `reboot`.

### Bug 4: a `null` list in the catalog is refused
The catalog is `{"patches": [{"name": "a", "needs": null}]}`, and the request is `{"installed": [], "wanted": ["a"]}`.

**The right answer** is `install a`, since NOTES.md says that "a list that's `null` counts as left out". If that's meant for the request alone, NOTES.md should say so.

**The program** says `"patches[0].needs": is null`, and exits with 2. The same goes for `conflicts`, `supersedes` and `supported`.

### For the owner to decide
These are allowed by the spec or already written down, but could hurt a user.
1. **It gives up on an ordinary kernel upgrade with nine drivers.** `k2` supersedes `k1`. Each old driver conflicts with `k2`, and has a new version that supersedes it and needs `k2`. All take a reboot. From `k1` and the old drivers to `k2` and the new ones, the plan is to remove the old drivers, install `k2`, reboot, install the new ones and reboot. It finds that for 8 drivers, and exits with 3 for 9, which is 20 patches. If the drivers take no reboot, it gives up at 15. README.md's only example is a rollback with 16 users. Should this common shape be planned without a search?
2. **It gives up on `remove base`, `reboot`** if 18 separate patches each supersede `base`, and all take a reboot. Only `base` is installed, and nothing is wanted. Is that acceptable?
3. **A plan may install a patch that you dropped, to save a reboot.** `old` takes a reboot, and `hotfix` supersedes it and takes none. With `old` installed and both dropped, the plan is `install hotfix`, `remove hotfix`, with no reboot. If a patch is dropped because it's harmful, nothing in the request can keep it off the machine. Should `drop` do that?
4. **Nothing is printed when a live step stays behind a deferred one,** as the open question in NOTES.md says. So someone who trusts the order isn't warned, and bugs 1 and 3 are silent too.
