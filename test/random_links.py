#!/usr/bin/env python3
"""Tries the built program on random folders with odd links, and lets the system be the judge.

The planner and the audit both follow links by the program's own rules, so only the real system can
show that those are wrong. Here the optional theme really is taken away.
"""
import contextlib
import glob
import itertools
import json
import os
import random
import re
import shutil
import subprocess

PROGRAM = os.environ["PROGRAM"]
LINEAGES = {
    "light": ["light"],
    "contrast": ["contrast", "light"],
    "dark": ["dark", "contrast", "light"],
}
SIZES = ["16", "32"]
FILES = ["pen.png", "nib.png", "unlisted.png"]
CONFIG = {
    "themes": {
        theme: {"parents": lineage[1:2], "optional": theme == "contrast"}
        for theme, lineage in LINEAGES.items()
    },
    "names": ["pen", "nib"],
    "sizes": [16, 32],
    "scales": [1],
    "folders": [{"path": size, "size": int(size)} for size in SIZES],
    "extensions": ["png"],
    "order": ["size", "theme"],
}


def odd_target(rng, link, parts):
    """Returns a way from the link to the parts, which may take a detour or go astray."""
    way = [".."] * link.count("/") + parts
    for _ in range(rng.randrange(3)):
        detour = rng.choice([["."], [""], [".."], [rng.choice([*LINEAGES, *SIZES]), ".."]])
        at = rng.randrange(1, len(way) + 1)
        way[at:at] = detour
    return "/".join(way)


def make_icons(rng):
    for theme, size in itertools.product(LINEAGES, SIZES):
        folder = f"{theme}/{size}"
        os.makedirs(f"icons/{theme}", exist_ok=True)
        if rng.random() < 0.2:
            parts = [rng.choice(list(LINEAGES)), rng.choice(SIZES)]
            os.symlink(odd_target(rng, folder, parts), f"icons/{folder}")
            continue
        os.mkdir(f"icons/{folder}")
        for path in (f"{folder}/{name}" for name in FILES):
            if rng.random() < 0.3:
                parts = [rng.choice(list(LINEAGES)), rng.choice(SIZES), rng.choice(FILES)]
                os.symlink(odd_target(rng, path, parts), f"icons/{path}")
            elif rng.random() < 0.8:
                with open(f"icons/{path}", "w") as file:
                    file.write(rng.choice("aab") * 100)
    with open("icons/iconslim.json", "w") as file:
        json.dump(CONFIG, file)


def read(path):
    with open(f"icons/{path}") as file:
        return file.read()


def entries():
    """Returns what each file and link holds."""
    found = {}
    for folder, folders, files in os.walk("icons"):
        for path in (os.path.join(folder, name) for name in folders + files):
            if os.path.islink(path):
                found[path[6:]] = ("link", os.readlink(path))
            elif os.path.isfile(path):
                found[path[6:]] = ("file", read(path[6:]))
    return found


@contextlib.contextmanager
def without_contrast():
    os.rename("icons/contrast", "uninstalled")
    yield
    os.rename("uninstalled", "icons/contrast")


def broken_links():
    links = [path for path, (kind, _) in entries().items() if kind == "link"]
    return {link for link in links if not os.path.exists(f"icons/{link}")}


def bad_links():
    with without_contrast():
        needing_contrast = broken_links()
    return broken_links() | needing_contrast


def installed_answers():
    found = []
    for theme, sizes, name in itertools.product(LINEAGES, [SIZES, SIZES[::-1]], FILES[:2]):
        paths = (f"{parent}/{size}/{name}" for parent in LINEAGES[theme] for size in sizes)
        found.append(next((read(p) for p in paths if os.path.exists(f"icons/{p}")), None))
    return found


def answers():
    with without_contrast():
        fewer = installed_answers()
    return installed_answers(), fewer


def check_out(preview):
    """Drops the empty folders as git would, apart from those that the preview says to keep."""
    kept = preview.partition("Needed but left empty")[2].partition("\n\n")[0].split("\n  ")[1:]
    for folder, _, _ in os.walk("icons", topdown=False):
        if not os.listdir(folder) and folder[6:] not in kept:
            os.rmdir(folder)


def run(command, *more):
    return subprocess.run([PROGRAM, command, "icons", *more], capture_output=True, text=True)


def check_pack(seed):
    """Compares a pack with the system's own copy of the folder, and with the folder's answers."""
    before, expected = entries(), answers()
    packing = run("pack", "out")
    assert entries() == before, seed
    copying = subprocess.run(["cp", "-rL", "icons", "copy"], capture_output=True)
    assert packing.returncode == copying.returncode, (seed, packing.stderr, copying.stderr)
    if copying.returncode != 0:
        assert "would never end" in packing.stderr and not os.path.exists("out"), seed
        shutil.rmtree("copy")
        return

    os.rename("icons", "original")
    os.rename("copy", "icons")
    for path in re.findall(r"^  (\S+): ", packing.stdout, re.MULTILINE):
        os.remove(f"icons/{path}")
    copied = entries()
    shutil.rmtree("icons")

    os.rename("out", "icons")
    assert entries() == copied and answers() == expected, seed
    shutil.rmtree("icons")
    os.rename("original", "icons")


def try_folder(seed):
    """Returns the numbers of bad links and of changes."""
    make_icons(random.Random(seed))
    bad_count = 0
    while bad := bad_links():
        before = entries()
        refusal = run("apply")
        assert refusal.returncode == 1 and entries() == before, seed
        assert set(re.findall(r"the link (\S+)", refusal.stderr)) == bad, (seed, refusal.stderr)
        assert run("pack", "out").stderr == refusal.stderr and not os.path.exists("out"), seed
        bad_count += len(bad)
        for link in bad:
            os.remove(f"icons/{link}")

    check_pack(seed)
    before, expected = entries(), answers()
    preview = run("plan")
    assert preview.returncode == 0 and entries() == before, (seed, preview.stderr)
    assert run("apply").returncode == 0, seed
    after = entries()
    assert answers() == expected and not bad_links(), seed

    changed = {path for path in before | after if before.get(path) != after.get(path)}
    named = re.findall(r"^  (?:remove|link  ) ([^ :]+)", preview.stdout, re.MULTILINE)
    assert sorted(named) == sorted(changed), seed

    check_out(preview.stdout)
    assert not broken_links() and run("plan").returncode == 0, seed
    shutil.rmtree("icons")
    return bad_count, len(changed)


def files_kept_by(pattern):
    """Returns a path to each file that the pattern keeps, with the real name of that file or link."""
    waiting, entered, files = glob.glob(f"icons/{pattern}"), set(), {}
    while waiting:
        path = waiting.pop()
        if os.path.isfile(path):
            folder, name = os.path.split(path)
            files[path[6:]] = os.path.relpath(f"{os.path.realpath(folder)}/{name}", "icons")
        elif os.path.realpath(path) not in entered:
            entered.add(os.path.realpath(path))
            waiting += glob.glob(f"{path}/*")
    return files


def try_pattern(seed):
    """Returns the number of kept files."""
    rng = random.Random(seed)
    make_icons(rng)
    while bad := bad_links():
        for link in bad:
            os.remove(f"icons/{link}")
    parts = [rng.choice([*LINEAGES, "*t"]), rng.choice([*SIZES, "*"]), rng.choice([*FILES, "*n*"])]
    pattern = "/".join(parts[:rng.randint(1, 3)])
    with open("icons/iconslim.json", "w") as file:
        json.dump({**CONFIG, "keep": [pattern]}, file)

    kept = files_kept_by(pattern)
    before, expected, contents = entries(), answers(), {path: read(path) for path in kept}
    packing, applying = run("pack", "out"), run("apply")
    after = entries()
    if kept:
        assert applying.returncode == 0 and answers() == expected and not bad_links(), seed
        assert {path: read(path) for path in kept} == contents, seed
        assert all(after[name] == before[name] for name in kept.values()), seed
    else:
        assert applying.returncode == 2 and pattern in applying.stderr and after == before, seed
    shutil.rmtree("icons")

    if "would never end" not in packing.stderr:
        assert packing.returncode == applying.returncode, (seed, packing.stderr)
    assert os.path.exists("out") == (packing.returncode == 0), seed
    if packing.returncode == 0:
        os.rename("out", "icons")
        assert {path: read(path) for path in kept} == contents and answers() == expected, seed
        shutil.rmtree("icons")
    return len(kept)


def try_untried(seed):
    """Returns the number of untried icons that are only in a theme by way of a link."""
    rng = random.Random(seed)
    folders = ["light", "dark", "dark/old", "art", "art/16", "art/16/old", "shared", "shared/32"]
    for folder in ["contrast", *folders]:
        os.makedirs(f"icons/{folder}")
        for name in ["pen.png", "unlisted.png", "notes.txt"]:
            with open(f"icons/{folder}/{name}", "w") as file:
                file.write(rng.choice("ab") * 100)
    for _ in range(rng.randint(1, 5)):
        folder, name = rng.choice(folders), rng.choice([*SIZES, "more", ".git"])
        if not os.path.lexists(f"icons/{folder}/{name}"):
            os.symlink(os.path.relpath(rng.choice([".", *folders]), folder), f"icons/{folder}/{name}")
    with open("icons/iconslim.json", "w") as file:
        json.dump(CONFIG, file)

    def real_paths(paths):
        return {os.path.relpath(os.path.realpath(path), "icons") for path in paths}

    # Like the program, glob skips .git.
    seen = real_paths(f"icons/{path}" for theme in LINEAGES for path in files_kept_by(theme))
    tried = real_paths(f"icons/{t}/{size}/pen.png" for t in LINEAGES for size in SIZES)
    expected = sorted(path for path in seen - tried if path.endswith(".png"))
    for command in ["plan", "apply"]:
        preview = run(command).stdout
        listed = preview.partition("Left alone")[2].partition("\n\n")[0].split("\n  ")[1:]
        assert listed == expected, (seed, listed, expected)
    shutil.rmtree("icons")
    return sum(path.split("/")[0] not in LINEAGES for path in expected)


bad_count, change_count = map(sum, zip(*map(try_folder, range(300))))
print(f"{bad_count} bad links were refused, and {change_count} changes were made")
assert bad_count > 300 and change_count > 300

kept_counts = [try_pattern(seed) for seed in range(300)]
print(f"{sum(kept_counts)} files were kept, and {kept_counts.count(0)} patterns kept none")
assert sum(kept_counts) > 300 and kept_counts.count(0) > 10

linked_count = sum(map(try_untried, range(200)))
print(f"{linked_count} untried icons were named outside the themes")
assert linked_count > 200
