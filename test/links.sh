#!/bin/sh
# Tries the built program, $PROGRAM, on real links and odd files. It runs in an empty folder.
set -eu

# Runs the program, saves what it prints in the files out and err, and checks its exit code.
expect_exit() {
  expected=$1
  shift
  code=0
  "$PROGRAM" "$@" > out 2> err || code=$?
  [ "$code" = "$expected" ] || { echo "$*: exit code $code, not $expected: $(cat err)"; exit 1; }
}

expect_text() {
  grep -qF -- "$2" "$1" || { echo "expected '$2' in $1, but got: $(cat "$1")"; exit 1; }
}

draw() { printf '%-100s' "$2" > "icons/$1"; }

mkdir -p icons/light/16 icons/light/32 icons/dark/16 icons/dark/32 icons/contrast/16 icons/.git
cat > config.json <<'JSON'
{
  "themes": {
    "light": {},
    "dark": {"parents": ["light"]},
    "contrast": {"parents": ["dark"], "optional": true}
  },
  "names": ["brush", "pen"],
  "sizes": [16, 32],
  "scales": [1, 2],
  "folders": [
    {"path": "16", "size": 16}, {"path": "32", "size": 32}, {"path": "16@2", "size": 16, "scale": 2}
  ],
  "extensions": ["png"],
  "order": ["size", "name", "theme"]
}
JSON
draw light/16/brush.png brush
draw light/32/brush.png 'big brush'
draw dark/16/brush.png brush
draw dark/32/brush.png 'pale brush'
draw contrast/16/brush.png bold
draw light/16/pen.png pen
draw dark/16/pen.png pen
draw "light/16/$(printf 'not\377utf8').png" odd
ln -s 32 icons/dark/16@2
ln -s nowhere icons/.git/ignored

# Every bad link is named, and nothing changes.
ln -s nowhere icons/light/16/dangling.png
ln -s loop.png icons/light/16/loop.png
ln -s ../../contrast/16/brush.png icons/light/16/bold.png
ln -s "$PWD/icons/dark/16/pen.png" icons/absolute.png
expect_exit 1 apply icons --config config.json
expect_text err 'the link light/16/dangling.png dangles'
expect_text err 'the link light/16/loop.png loops'
expect_text err 'the link light/16/bold.png points into an optional theme'
expect_text err 'the link absolute.png leads out of the icon folder'
test -f icons/dark/16/pen.png
rm icons/light/16/dangling.png icons/light/16/loop.png icons/light/16/bold.png icons/absolute.png

# A pipe isn't opened, which would wait forever.
mkfifo icons/light/32/pen.png
expect_exit 1 plan icons --config config.json
expect_text err "light/32/pen.png is named like an icon, but isn't a regular file"
rm icons/light/32/pen.png

# What can't be packed is named, and nothing is left behind.
mkfifo icons/pipe
expect_exit 1 pack icons packed --config config.json
expect_text err "pipe can't be copied"
rm icons/pipe
ln -s .. icons/light/16/up
expect_exit 1 pack icons packed --config config.json
expect_text err "the link light/16/up can't be copied, since its copy would never end"
rm icons/light/16/up
test ! -e packed
test ! -e .partial-tree-of-packed

# A pack has odd names, empty folders and large files just as they were, but no links.
mkdir -p "icons/art/$(printf 'new\nline')" "icons/art/$(printf 'a/%.0s' $(seq 200))"
head -c 3000000 /dev/urandom > icons/art/master.psd
ln -s "$PWD" icons/art/.git
mkfifo icons/art/a/.git
expect_exit 0 pack icons packed/ --config config.json
expect_text out 'Packed 6 of 8 icons, saving 200 of 800 bytes (25%).'
diff -r icons packed > out || true
printf 'Only in %s\n' 'icons: .git' 'icons/art: .git' 'icons/art/a: .git' 'icons/dark/16: pen.png' \
  'icons/dark/16@2: brush.png' | diff - out
test ! -L packed/dark/16@2
rm -r icons/art

# If the preview can't be written, nothing changes.
code=0
"$PROGRAM" apply icons --config config.json > /dev/full 2> err || code=$?
test -f icons/dark/16/pen.png || { echo "apply made changes that it couldn't show"; exit 1; }
test "$code" = 1

# A full disk under the output is reported, whatever was to be printed.
for command in 'plan icons' 'plan icons --pack' 'why icons dark/16/pen.png' 'pack icons unreported' \
  'why icons dark/16/pen.png --pack' 'lookup icons pen --theme dark --size 16' --help 'plan --help'
do
  code=0
  "$PROGRAM" $command --config config.json > /dev/full 2> err || code=$?
  test "$code" = 1 || { echo "$command: exit code $code on a full disk"; exit 1; }
  expect_text err 'iconslim: "standard output": the disk is full'
done

# A reader that has gone, as after `| head`, ends a preview quietly.
python3 -c '
import os, signal, subprocess, sys
reader, writer = os.pipe()
os.close(reader)
result = subprocess.run(sys.argv[1:], stdout=writer, stderr=subprocess.PIPE)
assert (result.returncode, result.stderr) == (-signal.SIGPIPE, b""), result
' "$PROGRAM" plan icons --config config.json

# The icon folder may itself be named by a link.
ln -s icons alias
expect_exit 0 apply alias --config config.json
expect_text out 'Removed 1 of 7 icons and linked 1, saving 176 of 700 bytes (25%).'
test ! -e icons/dark/16/pen.png
test "$(readlink icons/dark/16/brush.png)" = ../../light/16/brush.png

# The links still work once the folder has moved, and lost its optional theme.
mv icons moved
rm -r moved/contrast
cmp moved/dark/16/brush.png moved/light/16/brush.png
