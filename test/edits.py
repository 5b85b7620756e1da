#!/usr/bin/env python3
"""Edits real files while apply waits to write its preview."""
import json
import os
import shutil
import subprocess

PROGRAM = os.environ["PROGRAM"]
CONFIG = {
    "themes": {"light": {}, "dark": {"parents": ["light"]}},
    "names": ["pen", "nib"],
    "sizes": [16],
    "scales": [1],
    "folders": [{"path": "16", "size": 16}, {"path": "512", "size": 512}],
    "extensions": ["png"],
    "order": ["size", "name", "theme"],
}


def write(path, text):
    os.makedirs(os.path.dirname(path), exist_ok=True)
    with open(path, "w") as file:
        file.write(text)


def replace(path, text):
    write(path + ".new", text)
    os.rename(path + ".new", path)


def make_icons(pictures):
    shutil.rmtree("icons", ignore_errors=True)
    write("icons/iconslim.json", json.dumps(CONFIG))
    for path, picture in pictures.items():
        write(f"icons/{path}", picture * 100)

    # The preview names these, which makes it too long for a pipe to hold.
    for number in range(600):
        write(f"icons/dark/unlisted/{number:0240}.png", "")


def apply(meanwhile, *options, stdin=None):
    """Returns the exit code and the messages."""
    with subprocess.Popen(
        [PROGRAM, "apply", "icons", *options],
        stdin=stdin, stdout=subprocess.PIPE, stderr=subprocess.PIPE, text=True,
    ) as process:
        os.read(process.stdout.fileno(), 1)
        meanwhile()
        _, messages = process.communicate()
    return process.returncode, messages


def expect_stop(outcome, edited, spared):
    code, messages = outcome
    assert os.path.exists(spared), (edited, outcome)
    assert code == 1 and edited in messages and "after 0 changes" in messages, (edited, outcome)


MASTER = "icons/light/512/pen.png"
WITH_MASTER = {"light/16/pen.png": "a", "light/512/pen.png": "m"}
KEEPING = json.dumps({**CONFIG, "keep": ["*/512"]})

# A master is kept after the plan was made, or the configuration goes.
for edit in [write, replace, lambda path, _: os.remove(path)]:
    for path, options in [("icons/iconslim.json", []), ("./slim.json", ["--config", "./slim.json"])]:
        make_icons(WITH_MASTER)
        write(path, json.dumps(CONFIG))
        expect_stop(apply(lambda: edit(path, KEEPING), *options), path, MASTER)

# If --config names a link, either that or the file behind it may be replaced.
for path in ["./link.json", "./slim.json"]:
    make_icons(WITH_MASTER)
    write("./slim.json", json.dumps(CONFIG))
    os.symlink("slim.json", "link.json")
    expect_stop(apply(lambda: replace(path, KEEPING), "--config", "link.json"), "link.json", MASTER)
    os.remove("link.json")

# Only the configuration that was read matters.
make_icons(WITH_MASTER)
write("./slim.json", json.dumps(CONFIG))
assert apply(lambda: write("icons/iconslim.json", KEEPING), "--config", "slim.json") == (0, "")
assert not os.path.exists(MASTER)

# One that's piped in has nothing to be edited, even if its pipe is then removed.
make_icons(WITH_MASTER)
with subprocess.Popen(["cat", "slim.json"], stdout=subprocess.PIPE) as cat:
    assert apply(lambda: None, "--config", "/dev/stdin", stdin=cat.stdout) == (0, "")
assert not os.path.exists(MASTER)

make_icons(WITH_MASTER)
os.mkfifo("pipe")
with subprocess.Popen(["cp", "slim.json", "pipe"]):
    assert apply(lambda: os.remove("pipe"), "--config", "pipe") == (0, "")
assert not os.path.exists(MASTER)

make_icons(WITH_MASTER)
with open("slim.json") as file:
    assert apply(lambda: None, "--config", "/dev/stdin", stdin=file) == (0, "")
assert not os.path.exists(MASTER)

# Dark's pen was to go, since light's link stands in. Each of these links is on the way to the copy.
for link in ["icons/light/16", "icons/shared/pen.png", "icons/art", "icons/drawn/pen.png"]:
    for edit in [replace, lambda path, _: os.remove(path)]:
        make_icons({"shared/nib.png": "a", "drawn/nib.png": "a", "dark/16/pen.png": "a"})
        os.mkdir("icons/light")
        os.symlink("../shared", "icons/light/16")
        os.symlink("../art/pen.png", "icons/shared/pen.png")
        os.symlink("drawn", "icons/art")
        os.symlink("nib.png", "icons/drawn/pen.png")
        expect_stop(apply(lambda: edit(link, "a new drawing")), link, "icons/dark/16/pen.png")


def make_detour():
    make_icons({"light/16/nib.png": "a", "dark/16/pen.png": "a"})
    os.mkdir("icons/light/old")
    os.symlink("../old/../16/nib.png", "icons/light/16/pen.png")


# A folder that the link only passes through may be filled, but not removed.
make_detour()
expect_stop(apply(lambda: os.rmdir("icons/light/old")), "light/old", "icons/dark/16/pen.png")
make_detour()
assert apply(lambda: write("icons/light/old/notes", "new")) == (0, "")
assert not os.path.exists("icons/dark/16/pen.png")
