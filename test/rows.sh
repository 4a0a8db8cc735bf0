#!/bin/sh
# A manifest may have a row for every frame. Each command here takes a few seconds, and would take
# minutes if its time grew with the square of a clip's rows.
set -eu
rows=300000

# add_clip FILE DRIVE
add_clip() {
  echo "video of $2" > "rec/$1"
  awk -v OFS=, -v file="$1" -v drive="$2" -v rows="$rows" 'BEGIN {
    for (i = 0; i < rows; i++) print file, drive, drive, i, i, drive, "2027-01-04,no,no,no"
  }' >> rec/clips.csv
}

holdout() {
  timeout 45 "$PROGRAM" "$@" > out || { echo "holdout $*: failed or too slow"; exit 1; }
}

mkdir rec
echo file,drive,source,first_frame,last_frame,street,day,rain,dark,crowd > rec/clips.csv
add_clip a early
holdout init sets
holdout update sets rec --test 0
[ -L sets/development/a ]

# The rows are compared with those in the ledger, and shared with a copy.
add_clip copy early
add_clip b late
holdout update sets rec --test 100
[ -L sets/development/copy ]
[ -L sets/test/b ]

holdout why sets b
[ "$(cat out)" = "b: test" ]

# They're recognized under a new name.
mv rec/a rec/renamed
sed -i '/^copy,/d; s/^a,/renamed,/' rec/clips.csv
holdout update sets rec
[ -L sets/development/renamed ]
[ -L sets/test/b ]
