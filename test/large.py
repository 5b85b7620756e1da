#!/usr/bin/env python3
"""Slims a large icon folder on the real disk, and repeats every lookup with the system's own links.

The first runs of pack and apply are killed partway. Pass a number of names to try another size.
"""
import glob
import itertools
import json
import os
import random
import shutil
import subprocess
import sys
import time

PROGRAM = os.environ["PROGRAM"]
NAME_COUNT = int(sys.argv[1]) if len(sys.argv) > 1 else 400
LINEAGES = {
    "light": ["light"],
    "dark": ["dark", "light"],
    "contrast": ["contrast", "dark", "light"],
    "print": ["print", "contrast", "dark", "light"],
}
SIZES = [16, 22, 24, 32, 48, 64]
FOLDERS = {f"{size}@{scale}x": (size, scale) for size in SIZES for scale in (1, 2)}
NAMES = [f"tool{n // 10}" + (f"-mode{n % 10}" if n % 10 else "") for n in range(NAME_COUNT)]


def make_icons(**more_config):
    rng = random.Random(1)
    for theme, share in [("light", 0.9), ("dark", 0.7), ("contrast", 0.4), ("print", 0.2)]:
        for folder, (size, scale) in FOLDERS.items():
            os.makedirs(f"icons/{theme}/{folder}")
            for name in NAMES:
                if rng.random() < share:
                    drawn = name if rng.random() < 0.8 else name.split("-")[0]
                    style = theme if rng.random() < 0.2 else "light"
                    with open(f"icons/{theme}/{folder}/{name}.png", "w") as file:
                        file.write(f"{drawn} {style} {size * scale}".ljust(1000))
    with open("icons/iconslim.json", "w") as file:
        json.dump({
            "themes": {
                theme: {"parents": lineage[1:2], "optional": theme == "contrast"}
                for theme, lineage in LINEAGES.items()
            },
            "names": NAMES,
            "sizes": SIZES,
            "scales": [1, 2],
            "folders": [{"path": p, "size": size, "scale": k} for p, (size, k) in FOLDERS.items()],
            "extensions": ["png"],
            "order": ["size", "name", "theme"],
            **more_config,
        }, file)


def read_files(top="icons"):
    """Returns each icon's bytes, and the total size. A link that dangles or loops raises."""
    contents, total = {}, 0
    for theme, folder in itertools.product(LINEAGES, FOLDERS):
        for entry in os.scandir(f"{top}/{theme}/{folder}"):
            if entry.is_symlink():
                assert top == "icons", entry.path
                target = os.path.relpath(os.path.realpath(entry.path), "icons")
                assert not target.startswith("contrast/"), entry.path
            with open(entry.path, "rb") as file:
                contents[theme, folder, entry.name] = file.read()
            total += entry.stat(follow_symlinks=False).st_size
    return contents, total


def answers(contents):
    found = []
    for size, scale in FOLDERS.values():
        def nearness(folder):
            its_size, its_scale = FOLDERS[folder]
            excess = its_size * its_scale - size * scale
            return abs(excess), excess < 0, its_scale != scale

        folders = sorted(FOLDERS, key=nearness)
        for themes in [*LINEAGES.values(), ["print", "dark", "light"]]:
            for name in NAMES:
                files = [f"{name}.png", name.split("-")[0] + ".png"]
                tried = ((t, folder, file) for t in themes for file in files for folder in folders)
                found.append(next((contents[key] for key in tried if key in contents), None))
    return found


def run(command, *more):
    start = time.monotonic()
    arguments = [PROGRAM, command, "icons", *more]
    output = subprocess.run(arguments, check=True, capture_output=True, text=True)
    lines = output.stdout.splitlines()
    print(f"{command} took {time.monotonic() - start:.1f} s: {lines[-1]}")
    return lines


make_icons()
original, size_before = read_files()
expected = answers(original)
preview = run("plan")
assert read_files() == (original, size_before)

watched = "icons/" + preview[100].split()[1].rstrip(":")
with subprocess.Popen([PROGRAM, "apply", "icons"], stdout=subprocess.DEVNULL) as first:
    while first.poll() is None and os.path.lexists(watched):
        time.sleep(0.001)
    first.kill()
assert not os.path.lexists(watched)
assert answers(read_files()[0]) == expected

run("apply")
slimmed, size_after = read_files()
assert answers(slimmed) == expected
assert f"saving {size_before - size_after:,} of {size_before:,} bytes" in preview[-1]
assert size_after < size_before / 2
assert run("plan")[-1] == "There's nothing to slim."

# By now many icons are links, which the pack has to replace.
with subprocess.Popen([PROGRAM, "pack", "icons", "out"], stdout=subprocess.DEVNULL) as first:
    while first.poll() is None and not glob.glob(".partial-tree-of-out/.*/light"):
        time.sleep(0.001)
    first.kill()
assert not os.path.exists("out") or answers(read_files("out")[0]) == expected
shutil.rmtree("out", ignore_errors=True)

report = run("pack", "out")
assert run("plan", "--pack") == [*report[:-1], report[-1].replace("Packed", "Would pack")]
packed, size_packed = read_files("out")
assert answers(packed) == expected
size_whole = sum(map(len, slimmed.values()))
assert report[-1].startswith(
    f"Packed {len(packed):,} of {len(slimmed):,} icons, "
    f"saving {size_whole - size_packed:,} of {size_whole:,} bytes"
)
assert read_files() == (slimmed, size_after)
assert not glob.glob(".partial*")

# Afresh, with patterns that keep thousands of icons.
shutil.rmtree("icons")
shutil.rmtree("out")
make_icons(keep=["*/64@2x", "dark/*/tool1*.png"])
kept = {
    (theme, folder, name): contents
    for (theme, folder, name), contents in original.items()
    if folder == "64@2x" or (theme == "dark" and name.startswith("tool1"))
}
run("pack", "out")
run("apply")
for top in ["icons", "out"]:
    contents, size = read_files(top)
    assert kept.items() <= contents.items() and answers(contents) == expected
    assert size < size_before
assert not any(os.path.islink(os.path.join("icons", *key)) for key in kept)
assert run("plan")[-1] == "There's nothing to slim."
