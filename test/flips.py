#!/usr/bin/env python3
"""Surveys a real installation while its shared link is being flipped."""
import itertools
import os
import subprocess
import time

LINKS = 1000
RELEASES = ["1.0", "2.0"]

os.mkdir("public")
for release in RELEASES:
    os.makedirs(f"releases/{release}/bin")
for n in range(LINKS):
    os.symlink(f"../current/bin/{n}", f"public/{n}")
    for release in RELEASES:
        open(f"releases/{release}/bin/{n}", "w").close()
os.symlink("releases/1.0", "current")

# However the timing falls, all the links are on one release at every instant.
targets = itertools.cycle(RELEASES)
for flips in range(0, 60, 5):
    survey = subprocess.Popen(
        [os.environ["PROGRAM"], "--releases", "releases", "--attempts", "100", "public"],
        stdout=subprocess.PIPE,
        text=True,
    )
    for _ in range(flips):
        os.symlink(f"releases/{next(targets)}", "next")
        os.rename("next", "current")
        time.sleep(0.002)

    report, _ = survey.communicate()
    assert survey.returncode == 0, report
    assert f"bin  {LINKS:,} links" in report, report
