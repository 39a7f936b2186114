#!/bin/sh
# Runs the built program, $PROGRAM, on real files, saved in the ways that real editors save them.
set -eu

# Waits up to 20 seconds for the text to be in the file.
wait_for() {
  for _ in $(seq 200); do
    if grep -qsF -- "$2" "$1"; then return; fi
    sleep 0.1
  done
  echo "expected '$2' in $1, but got: $(cat "$1")"
  exit 1
}

# Prints the strip from x = $1 to x = $2.
strip() { printf '%s 0\n%s 0\n%s 10\n%s 10\n' "$1" "$2" "$2" "$1"; }

mkdir map
strip 0 10 > map/a.area
strip 10 20 > map/b.area
"$PROGRAM" map --wait 2s > out 2> err &
watcher=$!
trap 'kill -KILL $watcher 2> /dev/null || true' EXIT
wait_for err 'watching 2 areas'

# One half is renamed into place. For the other, the old file is moved away first.
strip 0 8 > map/.draft
mv map/.draft map/a.area
mv map/b.area map/b.area~
strip 8 20 > map/b.area
sleep 3
test ! -s out

# A file isn't read while it's still being written.
{ printf '20 0\n30 0\n'; sleep 3; printf '30 10\n20 10\n'; } > map/c.area
sleep 1
test ! -s out

# A repair that's saved in time counts, even if the watcher can't run until after the deadline.
strip 0 7 > map/a.area
sleep 0.6
kill -STOP $watcher
strip 7 20 > map/b.area
sleep 3
kill -CONT $watcher
sleep 1
test ! -s out

strip 0 9 > map/a.area
wait_for out 'a.area from (9, 0) to (9, 10) overlaps b.area'
strip 9 20 > map/b.area
wait_for out 'is repaired'

# A save is still found when the kernel's queue of events overflows.
kill -STOP $watcher
python3 -c "
for n in range(int(open('/proc/sys/fs/inotify/max_queued_events').read())):
    open(f'map/noise{n % 2}', 'w').close()"
strip 21 30 > map/c.area
kill -CONT $watcher
wait_for out 'b.area from (20, 0) to (20, 10) has lost its partner in c.area'

# A hard link is read, and a pipe or a symbolic link is refused without blocking.
strip 20 21 > filler
ln filler map/filler.area
wait_for out 'filler.area created'
mkfifo map/pipe.area
ln -s a.area map/link.area
wait_for out "pipe.area can't be used"
wait_for out "link.area can't be used"

# An unusable file is the same fault under a new name.
number=$(sed -n "s/^fault \([0-9]*\): pipe.area can't.*/\1/p" out)
mv map/pipe.area map/hose.area
wait_for out "fault $number has changed: hose.area can't be used"

mv map elsewhere
wait_for err 'the folder was removed or moved'
status=0
wait $watcher || status=$?
test $status = 1
