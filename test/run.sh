#!/bin/sh
# Runs the built program on a real disk, with paths that are relative to the working folder.
set -eu

mkdir -p releases/1.0/bin public
touch releases/1.0/bin/tool
ln -s releases/1.0 current
ln -s ../current/bin/tool public/tool
"$PROGRAM" --links --releases releases public > out
grep -q 'public/tool ends in 1.0' out
