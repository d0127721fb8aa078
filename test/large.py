#!/usr/bin/env python3
"""Runs the built program, $PROGRAM, on catalogs of thousands of patches.

Each function whose name begins with test_ is a case. Name some as arguments to run just those.
"""
import random
import sys

from program import run


def expect_reboots(result, count):
    assert result.returncode == 0, result.stderr
    assert result.stdout.splitlines().count("reboot") == count, result.stdout


def matrix(*combinations):
    lists = [combination.split() for combination in combinations]
    return {"name": "m", "patches": sorted(set(sum(lists, []))), "combinations": lists}


def upgrade_parts(detour):
    """Upgrades 500 parts of 10 versions each. Beside them, getting from a to b takes the detour."""
    patches = [{"name": "a", "reboot": True}, {"name": "b"}, {"name": "shim", "reboot": True}]
    for part in range(500):
        patches.append({"name": f"p{part}v0", "reboot": True})
        for version in range(1, 10):
            patches.append({
                "name": f"p{part}v{version}",
                "reboot": True,
                "supersedes": [f"p{part}v{version - 1}"],
                "needs": [f"p{part - 1}v{version}"] if part % 5 else [],
                "withdrawn": version == 4,
            })
    installed = ["a"] + [f"p{part}v0" for part in range(500)]
    wanted = ["b"] + [f"p{part}v9" for part in range(500)]
    return run(patches, [detour], installed, wanted)


def test_many_parts_share_their_reboots_with_a_detour():
    """In each run of 5 parts, one needs the one before, so they take 5 reboots."""
    result = upgrade_parts(matrix("a", "a shim", "shim", "b shim", "b"))
    expect_reboots(result, 5)
    assert "v4\n" not in result.stdout


def test_a_detour_with_no_last_leg_is_blamed_among_many_parts():
    result = upgrade_parts(matrix("a", "a shim", "shim", "b"))
    assert result.returncode == 1 and "these patches: [a, b, shim]" in result.stderr, result.stderr


def test_a_long_chain_of_versions_takes_a_reboot_for_each():
    """Each of 2,000 versions needs the one that it replaces."""
    patches = [{"name": "v0"}] + [
        {"name": f"v{n}", "reboot": True, "needs": [f"v{n - 1}"], "supersedes": [f"v{n - 1}"]}
        for n in range(1, 2000)
    ]
    expect_reboots(run(patches, [], ["v0"], ["v1999"]), 1999)


def test_a_wide_detour_is_given_up_on():
    """
    There's a path, on which 30 patches are all taken out and put back. It's too wide for the
    search, which has to say that it gave up.
    """
    users = [f"user{n}" for n in range(30)]
    patches = [{"name": name} for name in ["lib", "v1", "v2"]]
    patches += [{"name": name, "needs": ["lib"]} for name in users]
    supported = [matrix("lib v1", "v1", "v1 v2", "v2", "lib v2")]
    result = run(patches, supported, ["lib", "v1"] + users, ["lib", "v2"] + users)
    assert result.returncode == 3 and result.stdout == "", result.stderr
    assert "gave up" in result.stderr, result.stderr


def test_many_separate_rollbacks_are_planned():
    """
    1,500 libraries are each rolled back, for which the one user of each is taken out and put back.
    """
    patches, installed, wanted = [], [], []
    for n in range(1500):
        patches += [
            {"name": f"old{n}"},
            {"name": f"new{n}", "supersedes": [f"old{n}"]},
            {"name": f"user{n}", "needs": [f"old{n}"]},
        ]
        installed += [f"new{n}", f"user{n}"]
        wanted += [f"old{n}", f"user{n}"]
    expect_reboots(run(patches, [], installed, wanted), 0)


def random_detour(rng, base, shim, old, new):
    """Returns the patches, matrices, installed and wanted of a small detour with no reboot."""
    tool = [{"name": shim}, {"name": old, "needs": [shim]}]
    tool.append({"name": new, "needs": [old], "supersedes": [old]})
    clash = [{"name": shim, "conflicts": [old]}, {"name": old}, tool[2]]
    plain = [{"name": name} for name in [shim, old, new]]
    legs = [old, f"{old} {shim}", shim, f"{new} {shim}", new]
    return rng.choice([
        (tool, [], [], [new]),
        (clash, [], [shim], [shim, new]),
        (plain, [matrix(*legs)], [old], [new]),
        (plain, [matrix(*[f"{base} {leg}" for leg in legs])], [old], [new]),
    ])


def test_many_independent_detours_are_quick():
    """
    Detours that don't wait for each other are quick in any mix and order, even if they share a
    patch.
    """
    for seed in range(2):
        rng = random.Random(seed)
        detours = [random_detour(rng, "base", f"shim{n}", f"old{n}", f"new{n}") for n in range(800)]
        patches, supported, installed, wanted = [sum(lists, []) for lists in zip(*detours)]
        patches.append({"name": "base"})
        rng.shuffle(patches)
        expect_reboots(run(patches, supported, ["base"] + installed, ["base"] + wanted), 0)


def upgrade_all(count, versions, needs):
    """Upgrades many packages beside a database that takes a detour, and returns the steps."""
    patches = [
        {"name": "fw", "reboot": True},
        {"name": "db-1"},
        {"name": "db-2", "supersedes": ["db-1"]},
        {"name": "db-3", "supersedes": ["db-2"], "needs": ["agent"]},
        {"name": "agent", "conflicts": ["db-1"]},
    ]
    for part in range(count):
        patches += [{"name": f"p{part}v0"}] + [
            {"name": f"p{part}v{n}", "supersedes": [f"p{part}v{n - 1}"], "needs": needs(part, n)}
            for n in range(1, versions)
        ]
    installed = ["db-1"] + [f"p{part}v0" for part in range(count)]
    wanted = ["fw", "db-3", "agent"] + [f"p{part}v{versions - 1}" for part in range(count)]
    result = run(patches, [], installed, wanted)
    expect_reboots(result, 1)
    return result.stdout.splitlines()


def test_packages_only_climb_the_versions_that_they_must():
    """
    Odd packages have to climb through every version, and even ones can jump to the last once fw is
    in effect. Five steps are for fw and the database.
    """
    def needs(part, n):
        return [f"p{part}v{n - 1}"] if part % 2 or n < 9 else ["fw"]

    steps = upgrade_all(500, 10, needs)
    assert len(steps) == 5 + 250 * 9 + 250, len(steps)


def test_versions_that_only_serve_each_other_are_left_out():
    """
    Each middle version would only serve the next package's, so none of the 1,600 is installed.
    """
    def needs(part, n):
        return ["fw"] if n == 2 else [f"p{part - 1}v1"] if part else []

    steps = upgrade_all(1600, 3, needs)
    assert len(steps) == 5 + 1600, len(steps)


def test_many_pending_withdrawn_patches_go_before_the_reboot():
    """
    1,000 pending patches have been withdrawn, and can only be replaced after a reboot. Each has a
    user, which is taken out and put back.
    """
    patches, installed, wanted = [{"name": "fw", "reboot": True}], [], ["fw"]
    for n in range(1000):
        patches += [
            {"name": f"old{n}", "reboot": True, "withdrawn": True},
            {"name": f"new{n}", "reboot": True, "supersedes": [f"old{n}"], "needs": ["fw"]},
            {"name": f"user{n}", "needs": [f"old{n}"]},
        ]
        installed += [f"old{n}", f"user{n}"]
        wanted += [f"new{n}", f"user{n}"]
    result = run(patches, [], installed, wanted, running=[])
    expect_reboots(result, 2)
    assert result.stdout.split("reboot")[0].count("remove old") == 1000


def packages(reboot=False):
    """Returns the patches, matrices and installed of 500 packages, each of which needs its half."""
    versions = range(1, 11)
    patches = [
        {
            "name": f"p{n}-{v}",
            "reboot": reboot,
            "supersedes": [f"p{n}-{v - 1}"] if v > 1 else [],
            "needs": [f"p{n // 2}-{v}"] if n > 1 else [],
        }
        for n in range(1, 501)
        for v in versions
    ]
    pairs = [(a, b) for a in versions for b in versions if abs(a - b) <= 2]
    supported = [matrix(*[f"p{n}-{a} p{n + 1}-{b}" for a, b in pairs]) for n in range(10, 500, 10)]
    return patches, supported, [f"p{n}-1" for n in range(1, 501)]


def upgrades(result):
    """Returns the last version that the plan installs of each package, none of which it removes."""
    assert "remove" not in result.stdout, result.stdout
    installs = [line for line in result.stdout.splitlines() if line != "reboot"]
    return dict(map(int, line[len("install p"):].split("-")) for line in installs)


def test_getting_one_patch_adds_only_what_it_takes():
    """One patch brings in what it needs, and what the matrices of those call for, and no more."""
    for reboot in [False, True]:
        result = run(*packages(reboot), get=["p500-7"])
        expect_reboots(result, 9 if reboot else 0)
        needed = {n: 7 for n in [1, 3, 7, 15, 31, 62, 125, 250, 500]}
        assert upgrades(result) == {**needed, 30: 5, 251: 5}, result.stdout
        added = ", ".join(f"p{n}-{v}" for n, v in sorted(upgrades(result).items()) if n != 500)
        assert result.stderr == f"Also added: [{added}].\n", result.stderr


def test_getting_every_package_adds_nothing():
    result = run(*packages(), get=[f"p{n}-10" for n in range(1, 501)])
    expect_reboots(result, 0)
    assert upgrades(result) == {n: 10 for n in range(1, 501)} and result.stderr == "", result.stderr


def test_a_distant_hold_is_named():
    """A block that's far from what was asked for takes no search to speak of."""
    for held in ["p1-1", "p30-1"]:
        result = run(*packages(), get=["p500-7"], hold=[held])
        assert result.returncode == 1 and f"{held} is held" in result.stderr, result.stderr


def test_a_kept_conflict_under_a_long_chain_of_needs_blocks_until_it_is_dropped():
    patches = [{"name": f"v{n}", "needs": [f"v{n - 1}"] if n else []} for n in range(4000)]
    patches.append({"name": "agent", "conflicts": ["v0"]})
    result = run(patches, [], ["agent"], get=["v3999"])
    assert result.returncode == 1 and "conflicts with agent" in result.stderr, result.stderr
    expect_reboots(run(patches, [], ["agent"], get=["v3999"], drop=["agent"]), 0)


def test_many_rollbacks_save_a_reboot_unless_one_is_held():
    """
    1,000 dropped libraries are each rolled back to save a reboot, until a hold makes one
    unavoidable.
    """
    patches, installed = [], []
    for n in range(1000):
        patches += [
            {"name": f"old{n}"},
            {"name": f"bad{n}", "supersedes": [f"old{n}"]},
            {"name": f"new{n}", "supersedes": [f"bad{n}"], "reboot": True},
            {"name": f"user{n}", "needs": [f"old{n}"]},
        ]
        installed += [f"bad{n}", f"user{n}"]
    expect_reboots(run(patches, [], installed, drop=installed[::2]), 0)
    expect_reboots(run(patches, [], installed, drop=installed[::2], hold=["user999"]), 1)


def test_many_live_steps_go_first():
    """2,500 live steps go ahead of 2,500 that wait for the reboot."""
    names = [f"p{n}" for n in range(1, 5001)]
    patches = [{"name": f"p{n}", "reboot": n % 2 == 1} for n in range(1, 5001)]
    result = run(patches, [], [], names)
    expect_reboots(result, 1)
    installs = [f"install {name}" for name in names[1::2] + names[::2]]
    assert result.stdout.splitlines() == installs + ["reboot"], result.stdout


def test_many_live_steps_only_wait_for_their_conflicts():
    """
    1,500 pending patches each have to be out before an agent is in. The other deferred steps wait.
    """
    patches = [{"name": f"fw{n}", "reboot": True} for n in range(1500)]
    patches += [{"name": f"kernel{n}", "reboot": True} for n in range(1500)]
    patches += [{"name": f"agent{n}", "conflicts": [f"fw{n}"]} for n in range(1500)]
    names = [patch["name"] for patch in patches]
    result = run(patches, [], names[:1500], names[1500:], running=[])
    expect_reboots(result, 1)
    installs = [f"install {name}" for name in names[3000:] + names[1500:3000]]
    assert result.stdout.splitlines()[1500:] == installs + ["reboot"], result.stdout


def test_many_clashes_each_hold_back_their_own_step():
    """Each of 1,000 old libraries would be spare if its driver went in after the new one."""
    patches, wanted = [], []
    for n in range(1000):
        patches += [
            {"name": f"lib{n}-1"},
            {"name": f"tool{n}-1"},
            {"name": f"driver{n}", "reboot": True, "needs": [f"lib{n}-1"]},
            {"name": f"lib{n}-2", "supersedes": [f"lib{n}-1"], "needs": [f"tool{n}-1"]},
            {"name": f"tool{n}-2", "supersedes": [f"tool{n}-1"], "needs": [f"lib{n}-2"]},
        ]
        wanted += [f"driver{n}", f"lib{n}-2", f"tool{n}-2"]
    patches.append({"name": "kernel", "reboot": True, "needs": ["tool0-1"]})
    patches.append({"name": "ssh", "needs": ["tool0-1"]})
    result = run(patches, [], [], wanted + ["kernel", "ssh"])
    expect_reboots(result, 1)
    steps = result.stdout.splitlines()
    for n in range(1000):
        assert steps.index(f"install driver{n}") < steps.index(f"install lib{n}-2"), n
    assert steps[-3:] == ["install ssh", "install kernel", "reboot"], steps[-3:]


def test_one_clash_holds_back_no_unrelated_step():
    """One clash holds back none of the 500 live steps that have nothing to do with it."""
    names = [f"p{n}" for n in range(1, 1001)]
    patches = [{"name": f"p{n}", "reboot": n % 2 == 1} for n in range(1, 1001)] + [
        {"name": "app-1", "needs": ["lib-1"]},
        {"name": "app-2", "reboot": True, "supersedes": ["app-1"]},
        {"name": "app-3", "needs": ["app-1"], "supersedes": ["app-2"]},
        {"name": "lib-1"},
        {"name": "lib-2", "needs": ["lib-1"], "supersedes": ["lib-1"]},
    ]
    result = run(patches, [], [], get=names + ["app-3", "lib-2"])
    order = names[1::2] + names[::2] + ["app-2", "lib-1", "lib-2"]
    installs = [f"install {name}" for name in order]
    assert result.stdout.splitlines() == installs + ["reboot", "install app-3"], result.stdout


def test_a_clash_among_many_drivers_is_quick():
    """With lib-3 ahead of the one driver that needs lib-2, lib-2 would go too far."""
    drivers = [f"d{n}" for n in range(1, 2001)]
    for needy in [2000, 1000, 1]:
        patches = [{"name": name, "reboot": True, "needs": ["lib-1"]} for name in drivers] + [
            {"name": "lib-1"},
            {"name": "lib-2", "supersedes": ["lib-1"]},
            {"name": "lib-3", "supersedes": ["lib-2"], "needs": ["lib-1"]},
        ]
        patches[needy - 1]["needs"] = ["lib-2"]
        result = run(patches, [], [], get=drivers + ["lib-3"], seconds=20)
        names = ["lib-2"] + drivers[:needy] + ["lib-3"] + drivers[needy:]
        installs = [f"install {name}" for name in names]
        assert result.stdout.splitlines() == installs + ["reboot"], needy


def test_a_chain_of_steps_that_only_move_together_is_quick():
    """
    Each of 300 live steps can only go ahead together with the next, and the last can't at all.
    """
    patches = [{"name": f"{kind}{n}", "reboot": True} for n in range(301) for kind in "ab"]
    patches += [{"name": f"x{n}"} for n in range(301)]
    supported = [matrix("", "a300", "a300 b300", "a300 b300 x300", "x300")]
    for n in range(300):
        a, b, x, y = f"a{n}", f"b{n}", f"x{n}", f"x{n + 1}"
        found = ["", a, f"{a} {b}", f"{a} {b} {x}", f"{a} {b} {x} {y}"]
        supported.append(matrix(*found, x, f"{x} {y}", f"{a} {x} {y}"))
    result = run(patches, supported, [], [patch["name"] for patch in patches], seconds=20)
    installs = [f"install {kind}{n}" for n in range(301) for kind in "abx"]
    assert result.stdout.splitlines() == installs + ["reboot"], result.stdout


def upgrade_kernel(drivers):
    """Upgrades a kernel that conflicts with each old driver, and that each new one needs."""
    olds, news = [[f"{age}{n}" for n in range(1, drivers + 1)] for age in ["old", "new"]]
    patches = [{"name": "k1"}, {"name": "k2", "supersedes": ["k1"]}]
    patches += [{"name": old, "conflicts": ["k2"]} for old in olds]
    patches += [{"name": new, "needs": ["k2"], "supersedes": [old]} for old, new in zip(olds, news)]
    return run([{**patch, "reboot": True} for patch in patches], [], ["k1"] + olds, ["k2"] + news)


def test_eight_drivers_are_taken_out_for_a_kernel():
    result = upgrade_kernel(8)
    expect_reboots(result, 2)
    removals = [f"remove old{n}" for n in range(1, 9)]
    installs = [f"install new{n}" for n in range(1, 9)]
    assert result.stdout.splitlines() == removals + ["install k2", "reboot"] + installs + ["reboot"]


def test_nine_drivers_are_given_up_on():
    result = upgrade_kernel(9)
    assert result.returncode == 3 and result.stdout == "", result.stdout
    assert result.stderr.startswith(
        "The search gave up early, so there may or may not be a path. "
        "Any plan takes at least 2 reboots."
    ), result.stderr


if __name__ == "__main__":
    for case in sys.argv[1:] or [name for name in globals() if name.startswith("test_")]:
        globals()[case]()
