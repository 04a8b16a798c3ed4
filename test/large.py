#!/usr/bin/env python3
"""Surveys an installation that has far more than the hundreds of links that SPEC.md speaks of."""
import os
import subprocess

COMPONENTS = 100
LINKS_EACH = 200

for component in range(COMPONENTS):
    live = "2.0" if component % 4 == 0 else "1.0"
    os.makedirs(f"public/{component}")
    for release in ["1.0", "2.0"]:
        os.makedirs(f"releases/{release}/share/{component}")
    for n in range(LINKS_EACH):
        item = f"share/{component}/{n}"
        os.symlink(f"../../releases/{live}/{item}", f"public/{component}/{n}")
        for release in ["1.0", "2.0"]:
            open(f"releases/{release}/{item}", "w").close()

survey = subprocess.run(
    [os.environ["PROGRAM"], "--releases", "releases", "public"], capture_output=True, text=True
)
assert survey.returncode == 3, survey.stderr
assert survey.stdout.count("stranded on 1.0") == 75
assert "To finish the switch to 2.0, change 15,000 links:" in survey.stdout
assert "To retreat to 1.0, change 5,000 links:" in survey.stdout

# With half of the folders skipped, and one link in two of the others.
skipped = [f"public/{component}" for component in range(50)]
skipped += [f"public/{component}/{n}" for component in range(50, 100) for n in range(0, 200, 2)]
survey = subprocess.run(
    [os.environ["PROGRAM"], "--releases", "releases", "public"]
    + [f"--skip={place}" for place in skipped],
    capture_output=True,
    text=True,
)
assert survey.returncode == 3, survey.stderr
assert "To finish the switch to 2.0, change 3,800 links:" in survey.stdout
assert "To retreat to 1.0, change 1,200 links:" in survey.stdout

# With a layout, and one link in two removed.
with open("layout", "w") as layout:
    for component in range(COMPONENTS):
        layout.write(f"share/{component}/* public/{component}\n")
        for n in range(0, LINKS_EACH, 2):
            os.remove(f"public/{component}/{n}")

survey = subprocess.run(
    [os.environ["PROGRAM"], "--releases", "releases", "--layout", "layout", "public"],
    capture_output=True,
    text=True,
)
assert survey.returncode == 3, survey.stderr
assert survey.stdout.startswith("10,000 public links are missing.")
assert "To finish the switch to 2.0, change 17,500 links:" in survey.stdout
assert "To retreat to 1.0, change 12,500 links:" in survey.stdout
