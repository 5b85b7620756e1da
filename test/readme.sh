#!/bin/sh
# Checks that README.md shows what plan prints for the demo.
set -eu

project=$(dirname "$0")/..
"$PROGRAM" plan "$project/demo" > printed
sed -n '/^    Changes:/,/^    Would remove/p' "$project/README.md" | sed 's/^    //' | diff - printed
