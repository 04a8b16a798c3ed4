#!/bin/bash
# Runs the commands that the built program lists, on a real disk, and asks the kernel where each
# link then leads. Each file holds the name of its release.
set -eu

fail() { echo "$1"; cat report; exit 1; }

survey() {
  expected=$1
  shift
  code=0
  "$PROGRAM" --releases releases "$@" public > report || code=$?
  [ "$code" = "$expected" ] || fail "expected exit code $expected, but got $code"
}

templates=(letter 'with space' "it's" '-rf' '$(touch injected)' $'two\nlines' $'\xff\x1b[2J' 'é\')

stop_halfway() {
  rm -rf releases public current
  for release in 1.9 1.10; do
    mkdir -p "releases/$release/bin" "releases/$release/share/templates"
    echo "$release" > "releases/$release/bin/tool"
    for name in "${templates[@]}"; do
      echo "$release" > "releases/$release/share/templates/$name"
    done
  done

  mkdir public
  ln -s releases/1.10 current
  ln -s "$PWD/current/bin/tool" public/tool
  for name in "${templates[@]}"; do
    ln -s "../releases/1.9/share/templates/$name" "public/$name"
  done
}

# Runs the commands under the report's heading $1, and expects release $2 to be live afterward.
follow_plan() {
  sed -n "/^$1/,/^\$/{/^  /p}" report | bash -e
  for name in tool "${templates[@]}"; do
    [ "$(cat "public/$name")" = "$2" ] || fail "$name isn't on $2"
  done

  [ ! -e injected ] || fail "a name was run as a command"
  survey 0
  grep -qx "Release $2 is live." report || fail "$2 isn't live"
}

stop_halfway
survey 3 --links
if grep -q $'\x1b' report; then fail "a name's control character was printed"; fi
follow_plan 'To finish the switch to 1.10' 1.10

stop_halfway
printf 'bin share/templates\n1.10 1.9\n' > table
survey 1 --table table
survey 1 --table <(cat table)
survey 1 --table /dev/stdin < table
survey 1 --table /dev/stdin <<< $'\xef\xbb\xbf'"$(cat table)"
follow_plan 'To retreat to 1.9' 1.9

stop_halfway
rm releases/1.10/share/templates/letter
survey 3
if grep -q '^To finish' report; then fail "a release with a missing file was offered"; fi
follow_plan 'To retreat to 1.9' 1.9

# A retreat removes the links to programs that are new, and nothing else, whatever they're named.
stop_halfway
for release in 1.9 1.10; do (cd "releases/$release" && find bin > FILES); done
for name in 'new tool' '*' '$(touch injected)x'; do
  echo 1.10 > "releases/1.10/bin/$name"
  echo "bin/$name" >> releases/1.10/FILES
  ln -s "../current/bin/$name" "public/$name"
done
survey 3 --manifest FILES
follow_plan 'To retreat to 1.9' 1.9

# With a layout, a plan makes the links that a switch removed, and their folders.
printf 'bin/tool public/tool\nshare/templates/* public\nbin/* public/deep/er\n' > layout
for way in 'finish the switch to 1.10' 'retreat to 1.9'; do
  stop_halfway
  rm public/*
  survey 3 --layout layout
  follow_plan "To $way" "${way##* }"
  [ "$(cat public/deep/er/tool)" = "${way##* }" ] || fail "the link in a new folder is wrong"
  survey 0 --layout <(cat layout)
done

# Nor does it replace a file that has come since the survey.
rm public/tool
survey 3 --layout layout
echo mine > public/tool
if sed -n '/^To finish/,/^$/{/^  /p}' report | bash -e 2> /dev/null; then fail "ln didn't refuse"; fi
[ "$(cat public/tool)" = mine ] || fail "a file was replaced"
ln -sfn ../releases/1.9/bin/tool public/tool

# Other people's links may lead to anything.
mkfifo pipe
for target in /dev/null /proc/self/exe /proc/mounts /dev/stdin ../pipe /; do
  ln -sfn "$target" public/other
  survey 0
done

for target in other ../pipe/ "$(printf 'x%.0s' {1..300})"; do
  ln -sfn "$target" public/other
  survey 3
done
