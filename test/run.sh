#!/bin/sh
# Tests the built program, $PROGRAM, with real folders, events and signals. It runs in an empty folder.
set -eu

# wait_for TEST...: waits up to twenty seconds for the test to pass.
wait_for() {
  for _ in $(seq 400); do
    if "$@"; then return; fi
    sleep 0.05
  done
  echo "still not true: $*"
  cat log
  exit 1
}

start() {
  "$PROGRAM" posts --settle 200ms --copy-wait 5s 2> log &
  watcher=$!
  wait_for grep -qs watching log
}

# bring NAME STAGE...: writes a post in draft, and drags it to each stage in turn.
bring() {
  name=$1 at=draft
  shift
  mkdir "posts/draft/$name"
  printf 'Channel: instagram\n\nTea is ready.\n' > "posts/draft/$name/post.txt"
  printf 'GIF89a one' > "posts/draft/$name/cup.gif"
  wait_for grep -q "^\"$name\" is in draft" log
  for stage; do
    mv "posts/$at/$name" "posts/$stage/"
    wait_for grep -q "^\"$name\" is in $stage" log
    at=$stage
  done
}

trap 'kill $watcher 2> /dev/null || true' EXIT
start

if "$PROGRAM" posts 2> /dev/null; then echo "a second watcher started"; exit 1; fi

# A post that skips a step comes back.
bring hasty
mv posts/draft/hasty posts/approved/
wait_for test -d posts/draft/hasty

# A copy followed by a delete is a move.
bring copied review approved
cp -r posts/approved/copied posts/scheduled/
sleep 0.5
rm -r posts/approved/copied
wait_for grep -q '^"copied" is in scheduled' log

# A copy that's still being written is left alone.
mkdir posts/review/upload
exec 3> posts/review/upload/big.gif
sleep 1
test -d posts/review/upload
exec 3>&-
wait_for test -d posts/draft/upload

# An edit is noticed even if it keeps the file's size and time.
bring sly review approved scheduled
touch -r posts/scheduled/sly/cup.gif time
printf 'GIF89a two' > posts/scheduled/sly/cup.gif
touch -r time posts/scheduled/sly/cup.gif
wait_for test -d posts/review/sly

# A duplicate goes to draft, even if it takes the place of the original, and so perhaps its inode.
# The restart costs another post neither its approval nor its time.
booked=$(grep 'copied$' posts/schedule.txt)
bring twin review approved
cp -a posts/approved/twin spare
kill -KILL $watcher
wait $watcher 2> /dev/null || true
rm -r posts/approved/twin log
cp -a spare posts/approved/twin
start
wait_for test -d posts/draft/twin
wait_for grep -qxF "$booked" posts/schedule.txt
test -d posts/scheduled/copied

kill -TERM $watcher
wait $watcher
