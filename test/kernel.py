#!/usr/bin/env python3
"""Asks the real kernel where tangled links end, and expects the survey to agree.

The tests in src/ ask a simulated disk, which could share a mistake with the program.
"""
import ctypes
import itertools
import os
import random
import re
import subprocess

SEEDS = 100
RELEASES = ["1", "2"]
FOLDERS = ["public", "public/d", "releases/1", "releases/1/d", "releases/2", "releases/2/d"]
LINKS = ["x", "y", "z"]
STEPS = LINKS + ["f", "d", "..", ".", ""]


def give_up_capabilities():
    """Makes a folder's mode apply to this script and the survey, even if they run as root."""
    libc = ctypes.CDLL(None)
    no_new_privileges, version_3 = 38, 0x20080522
    assert libc.prctl(no_new_privileges, *map(ctypes.c_ulong, [1, 0, 0, 0])) == 0
    assert libc.capset((ctypes.c_uint32 * 2)(version_3, 0), (ctypes.c_uint32 * 6)()) == 0


def kernel_end(link):
    try:
        handle = os.open(link, os.O_PATH)
    except OSError:
        return None
    end = os.readlink(f"/proc/self/fd/{handle}")
    os.close(handle)
    return end


def is_denied(link):
    try:
        os.stat(link)
    except OSError as error:
        return isinstance(error, PermissionError)
    return False


def snapshot(top):
    paths = [f"{folder}/{name}" for folder, a, b in os.walk(top) for name in a + b]
    paths = filter(os.path.lexists, paths)  # A private folder may show its names and no more.
    return {path: (os.lstat(path).st_ino, os.lstat(path).st_ctime_ns) for path in paths}


def compare(top):
    before = snapshot(top)
    survey = subprocess.run(
        [os.environ["PROGRAM"], "--releases", "releases", "--links", "public"],
        cwd=top,
        capture_output=True,
        text=True,
    )
    assert survey.returncode in (0, 3), (top, survey.stderr)
    assert snapshot(top) == before, f"the survey changed {top}"

    for link in before:
        if not link.startswith(f"{top}/public/") or not os.path.islink(link):
            continue
        end = kernel_end(link)
        if end is None:
            expected = "can't be followed" if is_denied(link) else "(dangles|loops)"
        else:
            owners = [name for name in RELEASES if f"{end}/".startswith(f"{top}/releases/{name}/")]
            expected = f"ends in {owners[0] if owners else 'no release'}, at {re.escape(end)}$"
        assert re.search(f"^  {re.escape(link)} {expected}", survey.stdout, re.M), (link, end)


def lay_out(name):
    # The extra folders keep ".." from climbing into anything that changes.
    top = os.path.realpath(name) + "/a/b/c"
    for folder in FOLDERS:
        os.makedirs(f"{top}/{folder}")
        open(f"{top}/{folder}/f", "w").close()
    return top


give_up_capabilities()

for seed in range(SEEDS):
    rng = random.Random(seed)
    top = lay_out(str(seed))
    for folder in FOLDERS:
        for name in LINKS:
            start = f"{top}/{rng.choice(FOLDERS)}"
            if rng.random() < 0.5:
                start = os.path.relpath(start, f"{top}/{folder}")
            steps = rng.choices(STEPS, k=rng.choice([1, 1, 1, 2, 3]))
            os.symlink("/".join([start] + steps), f"{top}/{folder}/{name}")
    compare(top)

top = lay_out("long")
os.symlink("../releases/1/f", f"{top}/public/1")
for hops in range(2, 43):
    os.symlink(str(hops - 1), f"{top}/public/{hops}")
compare(top)

# Every way to pass a folder, with each mode that matters.
for mode in [0o000, 0o400, 0o100]:
    top = lay_out(f"private-{mode}")
    os.makedirs(f"{top}/private/d")
    os.symlink("../releases/1", f"{top}/private/out")
    os.symlink("private", f"{top}/door")
    ways = ["../releases/1", "./../releases/1", "d/../../releases/1", "out", "out/../2"]
    for n, (entrance, way) in enumerate(itertools.product(["private", "door"], ways)):
        os.symlink(f"../{entrance}/{way}/f", f"{top}/public/{n}")
    os.chmod(f"{top}/private", mode)
    try:
        assert (kernel_end(f"{top}/public/0") is None) == (mode != 0o100), "the mode doesn't apply"
        compare(top)
    finally:
        os.chmod(f"{top}/private", 0o700)
