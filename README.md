# holdout

A perception team needs test recordings that its developers have never worked with. `holdout` divides
recorded drives into a development tree and a test tree, which are folders of symbolic links to the
clips. It aims for the proportions of rain, darkness and crowds that you ask for, and says which it
missed.

Related clips always stay on one side. Two clips are related if they share a drive, overlapping
frames, the same street on the same day, or all their bytes. As new recordings arrive, the old clips
keep their sides, and a new clip that would connect the two sides goes to a third tree, quarantine.

## Try it

It runs on Linux. Build it, and go to an empty folder:

```sh
stet build -o tmp/holdout
PATH=$PWD/tmp:$PATH
cd "$(mktemp -d)"
```

The recordings lie in one folder, with a manifest that lists them. This makes three small clips, and
a fourth for later, and divides them:

```sh
mkdir rec
cat > rec/clips.csv <<END
file,drive,source,first_frame,last_frame,street,day,rain,dark,crowd
1.mp4,early,log1,0,899,Elm Street,2027-01-04,yes,no,no
2.mp4,early,log1,900,1799,Oak Road,2027-01-04,no,no,no
3.mp4,late,log2,0,899,Pine Hill,2027-01-04,yes,no,no
END
for n in 1 2 3 4; do echo "video $n" > rec/$n.mp4; done

holdout init sets
holdout update sets rec --test 33 --rain 50
```
```
tree         clips  rain  dark  crowd
development      2     1     0      0
test             1     1     0      0
quarantine       0     0     0      0

proportion            actual  wanted
clips in test          33.3%   33.0%  met
rain in test          100.0%   50.0%  MISSED
dark in test            0.0%    0.0%  met
crowd in test           0.0%    0.0%  met
rain in development    50.0%   50.0%  met
dark in development     0.0%    0.0%  met
crowd in development    0.0%    0.0%  met

1 of 7 missed, with a tolerance of 2.0 points.
```

The links are now in sets/development and sets/test, and that report is in sets/report.txt. Later,
a clip arrives in which the late drive turns into Elm Street:

```sh
echo 4.mp4,late,log2,900,1799,Elm Street,2027-01-04,no,no,no >> rec/clips.csv
holdout update sets rec > /dev/null
holdout why sets 4.mp4
```
```
4.mp4: quarantine
  related to development/1.mp4: elm street on 2027-01-04
  related to test/3.mp4: drive late
```

The test tree grows, so freeze a version of it to compare scores over time. Its links are in
sets/frozen/v1. A version never gains a clip, but it can lose one:

```sh
holdout freeze sets rec v1
echo "video 3, with faces blurred" > rec/3.mp4
holdout update sets rec > /dev/null
holdout lost sets v1
```
```
v1: 1 of 1 clips, 1 rain, 0 dark, 0 crowd
v1: 0 of 1 clips, 0 rain, 0 dark, 0 crowd
replaced: 3.mp4
```

## Commands

SETS is the folder of trees, and RECORDINGS is the folder of clips.

| Command | What it does |
|-|-|
| `init SETS` | Starts new sets in a missing or empty folder. |
| `update SETS RECORDINGS` | Places the new clips, writes the trees and prints the report. With `--dry-run`, it only prints. |
| `check SETS RECORDINGS` | Prints the report if the trees, recordings and manifest are as the last update left them, and otherwise what differs. Run it before you trust a score. |
| `why SETS CLIP` | Says where a clip is, and which clips on each side it's related to. |
| `freeze SETS RECORDINGS NAME` | Records the test tree's clips and their bytes as a version, and prints its line. |
| `lost SETS NAME` | Prints the version's line, and each clip that it has lost, with the reason. |
| `forget SETS CLIP...` | Drops test clips that the last update didn't list from the record. |

`update` takes goals in percent, and remembers them. `--test` is the test tree's share of the clips,
at first 20. `--rain`, `--dark` and `--crowd` are shares of each tree, and without one, it aims for
the same share in both. A proportion is missed if it's more than `--tolerance` points away, at first 2.

The exit code is 0 for success, even with missed proportions. It's 1 if `check` or `freeze` found
differences or `lost` named a clip, and 2 for an error. After an error or a crash, run `update` again.

**Back up SETS/ledger.json.** This ledger is the record of everything that developers have been given,
and of the versions.

## The manifest

RECORDINGS/clips.csv lists all the current clips, old and new. Give a clip several rows if it covers
several streets, days or sources. Other columns, and files that aren't listed, are ignored.

| Column | Meaning |
|-|-|
| `file` | The clip's path below RECORDINGS, which is also its link's path in a tree. |
| `drive` | The drive's name. |
| `source`, `first_frame`, `last_frame` | The stream that the clip was cut from, and its frames there, including both ends. |
| `street`, `day` | Where and when it was recorded. In a street's name, case, spaces, punctuation and most accents don't matter. |
| `rain`, `dark`, `crowd` | `yes` or `no`, `true` or `false`, or `1` or `0`. |

If a correction relates two clips on opposite sides, the test clip is *withdrawn*, which means that it
moves to quarantine.

## Versions

A version's name is 1 to 40 ASCII letters, digits, `.`, `-` or `_`, and starts with a letter or digit.
`freeze` refuses a bad or used name, then sets that fail `check`, and then an empty test tree. The
report ends with a line for each version, oldest first. It gives the clips that the version holds, the
number that were frozen, and how many of those it holds show each condition.

Every update takes the lost clips out of SETS/frozen/NAME. Drop them from an old score before you
compare it. A clip is lost for the first of these reasons that applies:

| Reason | Meaning | The clip returns |
|-|-|-|
| `withdrawn` | It's now assigned to development or quarantine. | Never. |
| `unlisted` | The manifest doesn't list its name, as after a rename, or it's forgotten. | Once it's listed in test with its frozen bytes. |
| `replaced` | Its file has other bytes. | Once the frozen ones are back. |

A version's tree has the test tree's owner, group, mode and ACLs. **After you close test to
developers, run `update`,** which closes the versions too.

## Forgetting clips

A clip that leaves the manifest leaves the trees and the counts, but its relatives still follow it, and
it returns to its place if it's listed again. If you'll never use a test clip again, update and then
run `forget`, which prints `forgotten: CLIP`. The clip then binds nothing, `why` doesn't know it, and
it's a new clip if it returns. Clips that it has already sent to quarantine stay there.

If `forget` refuses any clip, it names each one with the reason, and forgets none. It tells you to
update first if a tree may still have the clip's link, if development has a copy of it, or if an older
program left related clips on opposite sides.

## When something gets into the wrong place

A clip that developers could play becomes a development clip for good, and its test relatives are
withdrawn. An update records that first, even if it then stops. `check` and a dry run record nothing.

| If an update finds | It does this |
|-|-|
| A link in development to a clip's file, however it's written or named | It moves that clip to development. |
| A development clip's file that has been overwritten with a clip from test or quarantine | It moves that clip to development. |
| A copy of a clip in the development tree | It records that clip as a development clip, names it, and stops until you take the copy out. So leave a copy there until an update has named it. |
| Anything else in a tree, apart from folders and links to clips | It stops until you take that out. |
| A listed file with a quarantined clip's bytes | It quarantines that file too, unless development has had those bytes. |
| A listed file with the bytes of a development clip, its *twin*, and one of its frames | It takes them for one clip, and withdraws the file's test relatives. |
| Such a file with none of its twin's frames, and a relative in test | It stops and names the file. If that's a failed recording, take it out of the manifest. If it's the same footage, list it with its twin's source and frames. |
| A version that the ledger lacks, as after restoring a backup | It names the version, and stops with nothing changed. Restore a newer ledger, or move that folder out of SETS/frozen. |

## What's proved, and what's only tested

The proofs start from the ledger, the manifest's rows, the files' digests and the links, as those were
read, and cover runs that don't panic. They show the following.

- No ledger is ever saved with related clips on opposite sides.
- No clip is taken off the development side, and its drives, frames and streets are never forgotten.
  So neither it nor a relative can be assigned to test later.
- If an update starts by finding a clip linked or copied in development, or written over a listed
  development clip, it saves that as a development clip before it can stop for a twin or for anything
  that's in the way. That leaves out a dry run, and a copy or an overwriting whose bytes development has
  had before.
- No update succeeds with a test clip related to a listed file that has a development clip's bytes.
  Unless the file has one of that clip's frames too, this holds because every update checks it.
- No new clip enters test with a quarantined clip's bytes, unless it already has a link in test.
- Every listed clip gets a place. Apart from the moves that links, copies and overwritings call for,
  only a test clip moves, and only to quarantine. It does so once it's related to development, or gets a
  quarantined clip's bytes. A new clip with no link is only quarantined if it's related to both sides,
  or has the bytes of another in quarantine.
- The report counts just the listed clips of each tree, and says MISSED just when a proportion is
  outside the tolerance, or is a share of no clips.
- Trees are only written from a ledger that has been saved, and a dry run writes neither.
- `check` only passes if the links and the report are just what the ledger calls for, and the manifest
  lists the same clips and conditions, and relates no clips on opposite sides.
- `freeze` records just the listed test clips, and no update changes that record. A version holds just
  its frozen clips that are listed, are in test and have their frozen bytes. The others are lost, each
  for the right reason.
- `forget` drops just the clips that it's given, in one save, and never one that's listed, in
  development or in quarantine. The trees then call for the same links, and have the same counts.

The rest is only tested. That includes reading the manifest, the ledger and the trees, noticing that a
recording has changed, and telling which names are the same street. It includes finding the copies in
development, and which clip a link leads to. It also includes keeping a renamed clip on its side and a
new group together, how near the goals a deal gets, and the layout of all that's printed.

Writing the ledger and the trees, and deleting nobody's files, are only tested too. Those tests include
crashes, power cuts, failing disks, two runs at once, and trees that are edited by hand at each moment
of an update or a freeze. It's checked at run time that the program only writes in SETS. It may read
anywhere, since a link in development may lead by way of any folder.

## Limits

The program can miss a leak in these ways:
- It decodes no video, and takes the manifest on trust. "Elm St" isn't "Elm Street", and letters with
  a stroke count, so Łódzka isn't Lodzka.
- It doesn't keep developers out of the test tree or the recordings. Set those permissions yourself.
- A renamed clip doesn't keep rows that its new name lacks. So a test drive that shared only such a row
  stays in test if the clip reaches development.
- A copy in development only counts if it's whole and unchanged, and an update finds it. A recording
  that was copied there before it was listed can enter test, and a forgotten clip's copy isn't
  recognized.
- A link in development that leads to no clip's file moves no clip, whatever developers can reach
  through it. That goes for a link to a folder or a copy, or through a folder that the updating user
  can't enter. It stops the update, unless it reads like a clip's own link, and then it counts for that
  clip.
- A test clip stays in test when a later copy of it is quarantined.
- An edit that keeps a file's inode, size and times isn't noticed.
- After you restore an old ledger, the link that an update says to remove may be the last record of an
  unlisted development clip.
- `forget` reads no recordings. If a development clip's file is overwritten with a test clip, and you
  forget that clip before an update has seen this, its test relatives stay in test.

It can cost you clips, or refuse your input, in these ways:
- No clip goes from quarantine to test, so a typo in the manifest can cost clips for good.
- Only test clips can be forgotten. The record of the others is what keeps them out of test, so a deleted
  development clip can still send new clips to quarantine.
- If a development clip's file turns into the same bytes as failed recordings in test, their drives are
  withdrawn, unless development has had those bytes before.
- It tries every deal of up to 16 new groups of related clips. With more it searches, and may miss a
  goal that some deal would meet.
- Two extra columns with one name are refused. So is a clip that's a link out of RECORDINGS, even one
  that comes back in by way of `../rec`.

These are its limits in time and space:
- An update of a million tiny clips, half of them new, took 35 s and 1.7 GB, and one that found a link
  to a test clip in development took 58 s and 2.0 GB. Real clips take longer, since each new or changed
  file is read once in full.
- Freezing 200,000 of those clips took 36 s. Each such version added 16 MB to the ledger, and about 8 s
  to an update that replaces the trees.
- With a million listed clips and a million unlisted ones, forgetting 75,000 took up to 17 s and 2.1 GB.
- A large archive of one source is several times slower if it's first listed newest first.
- Files with the same bytes and the same first frame each keep the rows of all the others. So give
  identical failed recordings their own sources: 2,000 with one source made a ledger of 200 MB.

## Working on it

`stet test --scripts` runs the tests, and `stet prove` the proofs. NOTES.md has the rules that must
always hold, and the finer ones that this page leaves out.

| To find | Read |
|-|-|
| The commands, and what's claimed of each | src/main.stet and src/update.stet |
| The rules that those claims name | src/rules.stet |
| The ledger, and how a clip gets its place | src/ledger.stet, src/assignment.stet and src/split.stet |
| How a clip's bytes are followed to other files | src/same_bytes/, starting with holders.stet |
| What the trees hold, and which clip a link leads to | src/survey.stet and src/links.stet |
| The tests of one rule or command | src/scenes/, and the .tests file beside each module |
| The scripts that try the built program | test/ |
