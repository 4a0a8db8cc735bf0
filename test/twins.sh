#!/bin/sh
# An archive may have very many identical failed recordings. Each command here takes a few seconds,
# and would take minutes if every one were compared with every other.
set -eu
clips=${CLIPS:-30000}

# add_clips FOLDER DRIVE
add_clips() {
  mkdir "rec/$1"
  awk -v OFS=, -v folder="$1" -v drive="$2" -v clips="$clips" 'BEGIN {
    for (i = 0; i < clips; i++) {
      file = "rec/" folder "/" i; print "header only" > file; close(file)
      print folder "/" i, drive, drive i, 0, 9, drive, "2027-01-04,no,no,no"
    }
  }' >> rec/clips.csv
}

# holdout EXIT_CODE ARGUMENT...
holdout() {
  expected_code=$1
  shift
  code=0
  timeout 45 "$PROGRAM" "$@" > out 2> err || code=$?
  [ "$code" = "$expected_code" ] || { echo "holdout $*: exit code $code"; head -n 3 err; exit 1; }
}

mkdir rec
echo file,drive,source,first_frame,last_frame,street,day,rain,dark,crowd > rec/clips.csv
add_clips a early
holdout 0 init sets
holdout 0 update sets rec --test 0

echo video > rec/good
echo good,late,late,0,9,late,2027-01-04,no,no,no >> rec/clips.csv
holdout 0 update sets rec --test 100

# Development's are renamed, and the test drive gets as many. Just those are named, all of them.
mv rec/a rec/renamed
sed -i 's|^a/|renamed/|' rec/clips.csv
add_clips b late
holdout 2 update sets rec
[ "$(grep -c '^holdout: b/.* development/' err)" -eq "$clips" ]
[ "$(wc -l < err)" -eq $((clips + 1)) ]

sed -i '/^b\//d' rec/clips.csv
holdout 0 update sets rec
[ -L sets/test/good ]
holdout 0 check sets rec

# A copy of a failed recording moves nothing, and one of a test clip does.
cp sets/development/renamed/0 sets/development/failed
cp sets/test/good sets/development/look
holdout 2 update sets rec
grep -q 'look" is a copy of good,' err
holdout 0 why sets good
[ "$(cat out)" = "good: development" ]
