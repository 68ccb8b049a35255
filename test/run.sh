#!/bin/sh
# Runs the built program, $PROGRAM, against the real kernel: inotify, inodes, leases and signals.
set -eu

export HOME="$PWD"
unset XDG_CONFIG_HOME XDG_STATE_HOME
mkdir -p .config/downsort Downloads Documents Taxes Elsewhere

# Pictures is on another file system.
other_disk=$(mktemp -d -p /dev/shm)
ln -s "$other_disk" Pictures
sorter=
trap '[ -z "$sorter" ] || kill -KILL "$sorter"; rm -rf "$other_disk"' EXIT

cat > .config/downsort/rules <<'RULES'
name *.jpg -> Pictures
bytes %PDF -> Documents
RULES

start() {
  "$PROGRAM" watch Downloads Documents Pictures Taxes --settle 500ms 2>> log &
  sorter=$!
}

stop() {
  kill "$sorter"
  code=0
  wait "$sorter" || code=$?
  sorter=
  check test "$code" = 143
}

check() { "$@" || { echo "failed: $*"; ls Downloads Documents Pictures/ Taxes; cat log; exit 1; }; }

wait_for() {
  for _ in $(seq 300); do
    if [ -e "$1" ]; then return; fi
    sleep 0.1
  done
  check test -e "$1"
}

# Once a later download has been sorted, the sorter has had its chance at every earlier file.
rounds=0
let_it_sort() {
  rounds=$((rounds + 1))
  echo "%PDF $rounds" > "Downloads/$rounds"
  wait_for "Documents/$rounds"
}

start

# A placeholder, a partial file and a stalled download all wait.
: > Downloads/cat.jpg
echo cat > Downloads/cat.jpg.part
exec 3> Downloads/slow.pdf
echo "%PDF slow" >&3
let_it_sort
check test -e Downloads/cat.jpg -a -e Downloads/cat.jpg.part -a -e Downloads/slow.pdf

# When they finish they move, and overwrite nothing.
echo old | tee Pictures/cat.jpg > Documents/slow.pdf
mv Downloads/cat.jpg.part Downloads/cat.jpg
exec 3>&-
odd_name=$(printf 'not\377utf8\n.jpg')
echo odd > "Downloads/$odd_name"
wait_for "Pictures/$odd_name"
let_it_sort
check test "$(cat Pictures/cat.jpg) $(cat "Pictures/cat (2).jpg")" = "old cat"
check test "$(cat Documents/slow.pdf) $(cat "Documents/slow (2).pdf")" = "old %PDF slow"

# Files that are dragged back stay, through an edit and a restart.
mv "Pictures/cat (2).jpg" Downloads/cat.jpg
let_it_sort
sed -i s/cat/dog/ Downloads/cat.jpg
let_it_sort
stop
mv "Documents/slow (2).pdf" Downloads/renamed.pdf
echo edited >> Downloads/renamed.pdf
start
let_it_sort
let_it_sort
check test -e Downloads/cat.jpg -a -e Downloads/renamed.pdf

# Only those two moves are corrections.
check test "$("$PROGRAM" corrections | cut -c 13-)" = "Pictures -> Downloads  cat.jpg (4 bytes)
Documents -> Downloads  renamed.pdf (17 bytes)"

# New downloads are sorted, though one may get a deleted file's inode and the next has its name.
rm Documents/slow.pdf
let_it_sort
echo "%PDF again" > Downloads/slow.pdf
wait_for Documents/slow.pdf

# A file's later correction replaces its earlier one, though it was saved between them.
echo "%PDF old" > Downloads/a.pdf
wait_for Documents/a.pdf
mv Documents/a.pdf Taxes
let_it_sort
sed -i s/old/new/ Taxes/a.pdf
let_it_sort
mv Taxes/a.pdf Documents
let_it_sort
check test "$("$PROGRAM" corrections | grep a.pdf | cut -c 13-)" = "Taxes -> Documents  a.pdf (9 bytes)"

# A download is sorted, though a filed one had its name until the sorter was off.
stop
mv Documents/a.pdf Documents/jan.pdf
echo "%PDF February" > Downloads/a.pdf
start
wait_for Documents/a.pdf

# A download that's moved out and back stays, even if the kernel has dropped the events.
exec 3> Downloads/back.pdf
echo "%PDF back" >&3
let_it_sort
kill -STOP "$sorter"
exec 3>&-
seq -f Taxes/.%.0f 10000 | xargs touch  # By default it keeps 16,384, and each file makes several.
mv Downloads/back.pdf Elsewhere
mv Elsewhere/back.pdf Downloads
kill -CONT "$sorter"
let_it_sort
let_it_sort
check test -e Downloads/back.pdf

stop
