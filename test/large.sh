#!/bin/sh
# Runs the built program on a large archive that arrives in two halves, and checks the trees with
# tools that share none of its code. Set CLIPS to try another size.
set -eu
export LC_ALL=C
clips=${CLIPS:-20000}

# A drive has 20 overlapping clips. The second half revisits the first half's days, so some of its
# drives would connect the sides.
awk -v clips="$clips" 'BEGIN {
  srand(1)
  for (i = 0; i < clips; i++) {
    drive = int(i / 20); n = i % 20; day = drive % int(clips / 200)
    if (n == 0) { rain = rand() < 0.3; dark = rand() < 0.2 }
    if (n % 10 == 0) street = int(rand() * 40)
    printf "d%d/%d.mp4,d%d,log%d,%d,%d,street %d,%d-%02d-%02d,%d,%d,%d\n",
      drive, n, drive, drive, n * 100, n * 100 + 119, street,
      2000 + day / 336, 1 + day / 28 % 12, 1 + day % 28, rain, dark, rand() < 0.1
  }
}' > rows

mkdir rec
cut -d/ -f1 rows | uniq | (cd rec && xargs mkdir)
awk -F, '{ file = "rec/" $1; print $1 > file; close(file) }' rows

# Lists the first $1 clips, updates the sets, and writes "clip,tree" for each link to the file $2.
update() {
  echo file,drive,source,first_frame,last_frame,street,day,rain,dark,crowd > rec/clips.csv
  head -n "$1" rows >> rec/clips.csv
  "$PROGRAM" update sets rec > report
  for tree in development test quarantine; do
    find "sets/$tree/" -type l -xtype f -printf "%P,$tree\n"
  done | sort > "$2"
  [ "$(wc -l < "$2")" -eq "$1" ]
}

"$PROGRAM" init sets
update $((clips / 2)) first
"$PROGRAM" freeze sets rec first-half
update "$clips" second
cat report
grep -q '^0 of 7 missed' report
grep -q quarantine second

# No clip has moved.
[ -z "$(comm -23 first second)" ]

# No drive, and no street on one day, is on both sides. The counts are the report's.
awk -F, '
  function claim(key, side) {
    if (key in owner && owner[key] != side) print "leak:", key
    owner[key] = side
  }
  NR == FNR { tree_of[$1] = $2; next }
  {
    tree = tree_of[$1]
    clips[tree]++; rain[tree] += $8; dark[tree] += $9; crowd[tree] += $10
    if (tree != "quarantine") { claim($2, tree); claim($6 " " $7, tree) }
  }
  END { for (tree in clips) print tree, clips[tree], rain[tree], dark[tree], crowd[tree] }
' second rows | sort > counted
sed -n 2,4p report | tr -s ' ' | sort | diff - counted

"$PROGRAM" check sets rec > checked
diff report checked

# The version is still the first half's test tree.
sed -n 's/,test$//p' first | sort > frozen
find sets/frozen/first-half/ -type l -xtype f -printf '%P\n' | sort | diff frozen -
awk -F, '
  NR == FNR { is_frozen[$1]; next }
  $1 in is_frozen { clips++; rain += $8; dark += $9; crowd += $10 }
  END { printf "first-half: %d of %d clips, %d rain, %d dark, %d crowd\n", clips, clips, rain, dark, crowd }
' frozen rows > line
tail -n 1 report | diff line -
"$PROGRAM" lost sets first-half > lost
diff line lost

# Every clip is renamed at once, and none changes its tree.
mkdir rec/archive
(cd rec && find . -maxdepth 1 -name 'd*' -exec mv -t archive {} +)
sed -i 's|^|archive/|' rows
update "$clips" renamed
sed 's|^archive/||' renamed | diff second -

# That leaves the version with none.
code=0
"$PROGRAM" lost sets first-half > lost || code=$?
[ "$code" = 1 ]
sed '1d; s/^unlisted: //' lost | diff frozen -
[ -z "$(ls -A sets/frozen/first-half/)" ]

# The test clips' old names are forgotten, though the new names end with them. No tree changes.
sed -n 's/,test$//p' second | sort > old-names
xargs -s 1000000 "$PROGRAM" forget sets < old-names > forgotten
sed 's/^forgotten: //' forgotten | diff old-names -
"$PROGRAM" check sets rec > checked
diff report checked
"$PROGRAM" lost sets first-half | diff lost -
update "$clips" last
diff renamed last

# Every test clip is linked in development under another name, by way of the test tree.
mkdir sets/development/hard
sed -n 's/,test$//p' last | python3 -c '
import os, sys
for number, clip in enumerate(sys.stdin.read().splitlines()):
    os.symlink(f"{os.getcwd()}/sets/test/{clip}", f"sets/development/hard/{number}")
'
update "$clips" linked
sed 's/,test$/,development/' last | diff - linked
