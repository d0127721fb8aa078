# Notes

## Open questions about the spec
- **What has to be supported while a reboot is pending?** Work may stop anywhere, and a machine that's left alone gets rebooted sooner or later. So after every step, both the patches in effect and the patches that the next boot would bring have to be supported. The cost is that two patches that are only supported together can't be installed at all, even if they could share a reboot, since work could stop between the two installs.
- **Is the wanted set exact?** It's taken to be. The plan ends with just those patches installed and in effect, so it removes what isn't listed, and a superseding patch doesn't stand in for a wanted one.
- **May the machine start out unsupported?** The spec only speaks of the state after each step, so it may, but then the first step has to repair it.

## Rules that must always hold
1. Wherever I stop, my machine is supported, both as it runs and after a reboot.
2. A withdrawn patch is never installed, even if there's no other way.
3. A patch is installed only once all that it needs is in effect.
4. When I finish the plan, I have exactly the patches that I wanted, and no reboot is pending.
5. No valid plan has fewer reboots than the one I'm given.
6. If I'm told that there's no path, there is none. A search that gives up says that it gave up.
