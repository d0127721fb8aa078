# Notes

## Open questions about the spec
None.

## Rules that must always hold
1. Wherever I stop, my machine is supported, both as it runs and after a reboot.
2. No step of my plan installs a withdrawn patch or brings one into effect, even if there's no other way.
3. A patch is installed only once all that it needs is in effect.
4. When I finish the plan, no reboot is pending. With `wanted`, I have exactly those patches. With `get` or `drop`, I have all that I asked for and all that I had and didn't drop, or their replacements, and nothing that I dropped.
5. No valid plan, to any end that my request allows, has fewer reboots than the one I'm given.
6. If I'm told that there's no path, there is none. A search that gives up says that it gave up.
7. The answer is for the catalog and the request as I wrote them, and the lines that I read are the plan's steps.
8. Each reason that I'm given for a block is true.
9. I can't leave out a step of my plan, or an install and a removal of one patch in either order, and still have a valid plan to any such end.
10. With `get` or `drop`, no install goes too far: I can't swap it for the install or the removal of a patch that its patch supersedes, and still have a valid plan.
11. No step touches a held patch: it's installed and in effect after every step.
12. Ordering moves no step to another stretch, keeps the order within each of the two kinds, and leaves me with the same patches at the end.
13. In each stretch, the live steps come first and the deferred ones last, unless putting my plan in that order would break a rule above.
14. A live step that has nothing to do with a clash or a repair comes before the deferred steps of its stretch, unless it has to wait for a repair or for an earlier live step.
15. An explanation never ends at a need that I could meet.
16. The same input always gives the same plan.

## Other rules
- There's no message when a live step stays behind a deferred one.
- Where a plan can't be put wholly in order, the rest of it still is. A live step that isn't safe at the front goes ahead of as many deferred ones as it safely can, and the later live steps of its stretch stay behind it. If one of those was only safe to move together with an earlier one, that stays behind too.
- Where the order would leave a step spare or an install going too far, a live step on a patch of the rule that made that step necessary stays behind, and so do the later live steps of its stretch. That may be another stretch than the spare step's. Where several clashes meet, a step may stay further back than it has to.
- Two patches that are only supported together can't be installed, even if they could share a reboot, since work could stop between the two installs.
- With `wanted`, the plan removes whatever isn't wanted, and a superseding patch doesn't stand in for a wanted one.
- `get`, `drop` and keeping are about the end alone. On the way, a plan may install a dropped patch, or take out a kept one that isn't held.
- To save a reboot, a plan may install a dropped patch for a while, or replace a dropped one with a newer one, which stays.
- With `get` or `drop`, a patch that was only needed on the way stays if it can, since removing it would be spare. It's listed under "Also added".
- What's kept goes by `installed`, and not by `running`. So a withdrawn patch that's still pending has to be replaced or dropped.
- In the request, a list that's `null` counts as left out. The catalog refuses one.
- The machine may start out unsupported, but then the first step has to repair it.
- A replaced patch goes out of effect when its replacement takes effect, whether or not removing it would take a reboot. So to remove `old` without its reboot, a plan may install an unwanted `hotfix` that supersedes it and takes none, and remove that again.
- Removing a patch doesn't bring back the one that it replaced. So if a matrix demands one of `kernel-1` and `kernel-2`, which supersedes it, there's no path back to `kernel-1`.
- A conflict or a matrix applies to just the patches that it names, and not to those that supersede them.
- Any installed patch can be removed, and a plan may install an unwanted patch or remove a wanted one for a while, so long as that isn't spare.
- A patch may need one that it supersedes. That one, or a newer one, has to be both installed and in effect first.
- A withdrawn patch that's already installed counts as supported. If it's in effect too, it may stay through any number of reboots, but once it's removed it can't come back.
- No reboot is allowed while a withdrawn patch is installed but not in effect. The plan removes or replaces it first, and has the fewest reboots among the plans that do. If that leaves no path, the explanation names the patch and says that it's withdrawn, and "but for the withdrawal of" counts it like any other.
- A plan has the fewest reboots, but needn't have the fewest steps.
- The search may give up on rolling back a widely used patch. By default it does once 16 patches have to be taken out and put back around one change.
- It may also give up on small catalogs like these:
  - A kernel upgrade where nine drivers have to be taken out first.
  - Removing a patch that 18 separate ones supersede, where all take a reboot.
  - An app that needs the old versions of seven libraries, where only it and their wanted new versions take a reboot.
  - A service pack that supersedes 16 hotfixes, which each conflict with a tool that it needs.
- A search that gives up prints no plan, not even one that might be the best.
- A block is explained by one cause. There may be others behind it.
- Where a dead end names a need that the rules among its patches would let me meet, it also shows a state that meets it, and what's refused from there. If the patch with the need can never go in, that's the barest such state, and otherwise the nearest.
- Where a need could be installed but never take effect, a dead end says why the reboot is refused.
- Where a dead end says why a need can't be installed, it says the same of each replacement for it among its patches, unless that one is installed or could be. One that would replace a held patch is refused for that.
- A dead end lists every hold on its patches, and all that `get`, `drop` and keeping ask of them, so not each line is a cause.
- The "nearest" state at a dead end, and any other that it shows, goes by the rules among the named patches alone, as its message says, so other rules may stop the machine sooner. It shows what's installed, and not a reboot that may be pending.
- "But for the withdrawal of" names the withdrawn patches that a plan with the fewest reboots would install or boot into. Together they're enough, but one of them may not be essential.
- If the search for a path without the withdrawals gives up, the block is still reported, with exit code 1, and its last line says that this search gave up.
- A catalog is refused if it has an unknown field or patch, two patches of one name, a patch that conflicts with or supersedes itself, or a combination with a patch that its matrix doesn't list. Patches that need each other are accepted, but can't be installed from scratch.
