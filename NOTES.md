# Notes

## Open questions about the spec
None.

## Rules that must always hold
1. Wherever I stop, my machine is supported, both as it runs and after a reboot.
2. No step of my plan installs a withdrawn patch or brings one into effect, even if there's no other way.
3. A patch is installed only once all that it needs is in effect.
4. No step touches a held patch: it's installed and in effect after every step.
5. When I finish the plan, no reboot is pending. With `wanted`, I have exactly those patches. With `get` or `drop`, I have all that I asked for and all that I had and didn't drop, or their replacements, and nothing that I dropped.
6. No valid plan, to any end that my request allows, has fewer reboots than the one I'm given.
7. I can't leave out a step of my plan, or an install and a removal of one patch in either order, and still have a valid plan to any such end. With `get` or `drop`, nor can I swap an install for the install or the removal of a patch that its patch supersedes.
8. If I'm told that there's no path, there is none. A search that gives up says that it gave up.
9. Each reason that I'm given for a block is true, and an explanation never ends at a need that I could meet.
10. The answer is for the catalog and the request as I wrote them, and the lines that I read are the plan's steps.
11. Ordering moves no step to another stretch, keeps the order within each of the two kinds, and leaves me with the same patches at the end.
12. In each stretch, the live steps come first and the deferred ones last, unless that would break a rule above. Even then, a live step that has nothing to do with the clash or with a repair comes before the deferred ones, unless it has to wait for a repair or for an earlier live step.
13. The same input always gives the same plan.

## Other rules
- The machine may start out unsupported, but then the first step has to repair it.
- Two patches that are only supported together can't be installed, even if they could share a reboot, since work could stop between the two installs.
- A conflict or a matrix applies to just the patches that it names, and not to those that supersede them.
- A patch may need one that it supersedes. That one, or a newer one, has to be both installed and in effect first.
- A replaced patch goes out of effect just when its replacement takes effect, and removing the replacement doesn't bring it back. So if a matrix demands one of `kernel-1` and `kernel-2`, which supersedes it, there's no path back to `kernel-1`.
- A request's `wanted`, `get` and `drop` are about the end alone. On the way, a plan may remove any patch that isn't held, or install one that's unwanted or dropped. For example, to remove `old` without its reboot, it may install a `hotfix` that supersedes it and takes none, and remove that again.
- With `get` or `drop`, a patch that only served on the way stays if it can, since removing it would be spare. So to save a reboot, a dropped patch may be replaced by a newer one, which stays.
- A withdrawn patch that's already installed counts as supported. If it's in effect too, it may stay through any number of reboots, but once it's removed it can't come back. If it's still pending, the plan removes or replaces it before any reboot, and with `get` or `drop` it counts as kept, so it has to be replaced or dropped. If that leaves no path, the explanation names the patch, says that it's withdrawn, and blames it like any other withdrawal.
- A live step that isn't safe at the front of its stretch goes ahead of as many deferred ones as it safely can. If the order would leave a step spare or an install going too far, a live step on a patch of the rule that made that step necessary stays behind, perhaps in another stretch. Either way, the later live steps of its stretch stay behind it, and so does an earlier one that was only safe to move together with one of those. Where several clashes meet, a step may stay further back than it has to.
- A dead end goes by the rules among its patches alone, so other rules may stop the machine sooner. It shows what's installed in each state, and not a reboot that may be pending. It lists every hold on its patches, and all that `get`, `drop` and keeping ask of them, so not each line is a cause. It follows up each need that it names:
  - If the need can't be installed, it says why, and the same for each replacement among its patches that isn't installed and couldn't be. One that would replace a held patch is refused for that.
  - If the need could be installed but never take effect, it says why the reboot is refused.
  - If the need could be met, it shows a state that meets it, and what's refused from there. That's the barest such state if the patch with the need can never go in, and otherwise the nearest.
- A catalog is refused if it has an unknown field or patch, a list that's `null`, two patches of one name, a patch that conflicts with or supersedes itself, or a combination with a patch that its matrix doesn't list. Patches that need each other are accepted, but can't be installed from scratch.
- In a request, a list that's `null` counts as left out.
