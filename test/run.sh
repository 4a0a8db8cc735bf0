#!/bin/sh
# Tests the output and exit codes of the built program, $PROGRAM. It runs in an empty folder.
set -eu

# Runs a command, saves what it prints in the files out and err, and checks its exit code.
expect_exit() {
  expected_code=$1
  shift
  code=0
  "$@" > out 2> err || code=$?
  if [ "$code" != "$expected_code" ]; then
    echo "$*: expected exit code $expected_code, but got $code: $(cat err)"
    exit 1
  fi
}

expect_text() {
  grep -qF -- "$2" "$1" || { echo "expected '$2' in $1, but got: $(cat "$1")"; exit 1; }
}

# add_clip FILE DRIVE STREET
add_clip() {
  mkdir -p "$(dirname "rec/$1")"
  echo "video of $1" > "rec/$1"
  echo "$1,$2,$1,0,99,$3,2027-01-04,no,no,no" >> rec/clips.csv
}

mkdir rec
echo file,drive,source,first_frame,last_frame,street,day,rain,dark,crowd > rec/clips.csv
add_clip early/1.mp4 early Elm
add_clip early/2.mp4 early Oak
add_clip 'late/café 1.mp4' late Pine

expect_exit 0 "$PROGRAM" init sets
expect_exit 0 "$PROGRAM" update sets rec --test 33
expect_text out '0 of 7 missed'
diff out sets/report.txt
diff -r rec/early sets/development/early
diff -r rec/late sets/test/late
[ "$(readlink sets/development/early/1.mp4)" = "$(pwd -P)/rec/early/1.mp4" ]

# A later run follows the old sides, and a tree that was closed stays closed.
chmod 750 sets/test
chmod 3775 sets/development
add_clip later/1.mp4 later pine
add_clip bridge.mp4 late ELM
expect_exit 0 "$PROGRAM" update sets rec
diff -r rec/later sets/test/later
cmp rec/bridge.mp4 sets/quarantine/bridge.mp4
[ "$(stat -L -c %a sets/test)" = 750 ]
[ "$(stat -L -c %a sets/development)" = 3775 ]

# A test clip is overwritten by a development clip of the same size, and its time is put back.
touch -r rec/later/1.mp4 old-time
cp rec/early/1.mp4 rec/later/1.mp4
touch -r old-time rec/later/1.mp4
expect_exit 1 "$PROGRAM" check sets rec
expect_text out 'recording changed or gone: later/1.mp4'
expect_exit 2 "$PROGRAM" update sets rec
expect_text err 'later/1.mp4 has a relative in test, and the bytes of development/early/1.mp4'
echo later/1.mp4,later,early/1.mp4,50,99,pine,2027-01-04,no,no,no >> rec/clips.csv
expect_exit 0 "$PROGRAM" update sets rec
[ ! -e sets/test/later ]
[ -L sets/quarantine/later/1.mp4 ]
[ -L 'sets/quarantine/late/café 1.mp4' ]

# The recordings move, and the links follow them.
mv rec moved
expect_exit 1 "$PROGRAM" check sets moved
expect_text out 'leads elsewhere: development/early/1.mp4'
expect_exit 0 "$PROGRAM" update sets moved
diff -r moved/early sets/development/early
expect_exit 0 "$PROGRAM" check sets moved

# Links in development count by any route, even one that leaves the sets and the recordings.
mv moved rec
for name in by-test by-alias relative kept; do add_clip "$name.mp4" "$name" "$name"; done
expect_exit 0 "$PROGRAM" update sets rec --test 100
ln -s rec alias
ln -s "$PWD/sets/test/by-test.mp4" sets/development/one
ln -s "$PWD/alias/by-alias.mp4" sets/development/two
ln -sr rec/relative.mp4 sets/development/kept.mp4
expect_exit 0 "$PROGRAM" update sets rec
[ "$(ls sets/test/)" = kept.mp4 ]
for name in by-test by-alias relative; do cmp "rec/$name.mp4" "sets/development/$name.mp4"; done
expect_exit 0 "$PROGRAM" check sets rec

# A clip itself still can't lead out of the recordings.
echo video > outside.mp4
ln -sf "$PWD/outside.mp4" rec/kept.mp4
expect_exit 2 "$PROGRAM" update sets rec
expect_text err 'access is denied'

expect_exit 2 "$PROGRAM" update missing rec
expect_text err 'no such file or folder'

expect_exit 0 "$PROGRAM" --help
expect_text out usage
