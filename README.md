# holdout

Divides recorded drives into development and test trees of symbolic links. Related clips stay on one
side, and old assignments stay fixed as new recordings arrive. Two clips are related if they share a
drive, overlapping frames, the same street on the same day, or all their bytes. A new clip that would
connect the two sides goes to a third tree, quarantine, and so do new files with its bytes.

It runs on Linux. Build it with `stet build -o tmp/holdout`, and put that on your PATH.

## Try it

```sh
mkdir rec
cat > rec/clips.csv <<END
file,drive,source,first_frame,last_frame,street,day,rain,dark,crowd
1.mp4,early,log1,0,899,Elm Street,2027-01-04,yes,no,no
2.mp4,early,log1,900,1799,Oak Road,2027-01-04,no,no,no
3.mp4,late,log2,0,899,Pine Hill,2027-01-04,yes,no,no
END
for n in 1 2 3 4; do echo "video $n" > rec/$n.mp4; done

holdout init sets
holdout update sets rec --test 33 --rain 50
```
```
tree         clips  rain  dark  crowd
development      2     1     0      0
test             1     1     0      0
quarantine       0     0     0      0

proportion            actual  wanted
clips in test          33.3%   33.0%  met
rain in test          100.0%   50.0%  MISSED
dark in test            0.0%    0.0%  met
crowd in test           0.0%    0.0%  met
rain in development    50.0%   50.0%  met
dark in development     0.0%    0.0%  met
crowd in development    0.0%    0.0%  met

1 of 7 missed, with a tolerance of 2.0 points.
```

The links are now in sets/development and sets/test, and that report is in sets/report.txt. Later,
a clip arrives in which the late drive turns into Elm Street:

```sh
echo 4.mp4,late,log2,900,1799,Elm Street,2027-01-04,no,no,no >> rec/clips.csv
holdout update sets rec > /dev/null
holdout why sets 4.mp4
```
```
4.mp4: quarantine
  related to development/1.mp4: elm street on 2027-01-04
  related to test/3.mp4: drive late
```

The test tree grows, so freeze a version of it to compare scores over time. Its links are in
sets/frozen/v1. A version never gains a clip, but it can lose one:

```sh
holdout freeze sets rec v1
echo "video 3, with faces blurred" > rec/3.mp4
holdout update sets rec > /dev/null
holdout lost sets v1
```
```
v1: 1 of 1 clips, 1 rain, 0 dark, 0 crowd
v1: 0 of 1 clips, 0 rain, 0 dark, 0 crowd
replaced: 3.mp4
```

## Commands

| Command | What it does |
|-|-|
| `init SETS` | Starts new sets in a missing or empty folder. |
| `update SETS RECORDINGS` | Places the new clips, writes the trees and prints the report. With `--dry-run`, it only prints. |
| `check SETS RECORDINGS` | Prints the report if the trees, recordings and manifest are as the last update left them, and otherwise what differs. Run it before you trust a score. |
| `freeze SETS RECORDINGS NAME` | Records the test tree's clips and their bytes as a version, and prints its line. It refuses a bad or used name, sets that fail `check`, and an empty test tree. |
| `lost SETS NAME` | Prints the version's line, and each clip that it has lost, with the reason. |
| `forget SETS CLIP...` | Drops test clips that the last update didn't list from the record, either all of them or none. |
| `why SETS CLIP` | Says where a clip is, and which clips on each side it's related to. |

`update` takes goals in percent, and remembers them. `--test` is the test tree's share of the clips,
at first 20. `--rain`, `--dark` and `--crowd` are shares of each tree, and without one, it aims for
the same share in both. A proportion is missed if it's more than `--tolerance` points away, at first 2.

The exit code is 0 for success, even with missed proportions, 1 if `check` or `freeze` found
differences or `lost` named a clip, and 2 for an error. After an error or a crash, run `update` again.

A link in development counts for the clip whose file it really leads to, however it's written or
named. That clip joins development and its test relatives are withdrawn, even if the update then stops
for something else. **That doesn't cover a link that leads to no clip's file,** such as one to a folder
or a copy, or one through a folder that the updating user can't enter. It stops the update and moves no
clip, whatever developers can reach through it. Only if it reads like a clip's own link, as after the
recordings have moved, does it count for that clip.

If a development clip's file is overwritten with a clip from test or quarantine, developers can play
that one. The next update moves each clip that has had those bytes to development, and withdraws its
test relatives, without stopping. **That goes for failed recordings too.** If a development clip's file
turns into the same bytes as failed recordings in test, their drives are lost, unless development has
had those bytes before.

Anything in a tree but folders and links to clips stops an update until you take it out. If it's in
development and is a copy of a clip, the update first records that clip as a development clip, and
withdraws its test relatives. That only works for whole, unchanged copies that an update finds, so
leave a copy where it is until an update has named it. `check` and a dry run record nothing.

**Back up sets/ledger.json.** It's the record of everything that developers have been given, and
of the versions. If you restore one from before a `freeze`, an update names each version that it lacks,
and stops with nothing changed. Restore a newer ledger, or move those folders out of SETS/frozen.

## Versions

A name is 1 to 40 ASCII letters, digits, `.`, `-` or `_`, and starts with a letter or digit. The
report ends with a line for each version, oldest first. It gives the clips that the version holds,
the number that were frozen, and how many of those it holds show each condition.

Every update takes the lost clips out of SETS/frozen/NAME. Drop them from an old score before you
compare it. A clip is lost for the first of these reasons that applies:

| Reason | Meaning | The clip returns |
|-|-|-|
| `withdrawn` | It's now assigned to development or quarantine. | Never. |
| `unlisted` | The manifest doesn't list its name, as after a rename, or it's forgotten. | Once it's listed in test with its frozen bytes. |
| `replaced` | Its file has other bytes. | Once the frozen ones are back. |

A version's tree has the test tree's owner, group, mode and ACLs. **After you close test, run
`update`,** which closes the versions too.

## Forgetting clips

A clip that leaves the manifest still binds its relatives. If you'll never use it again, update and
then run `forget`, which prints `forgotten: CLIP` for each. The clip then binds nothing, `why` doesn't
know it, and it's a new clip if it's listed again. A version that froze it calls it `unlisted`. Clips
that it has already sent to quarantine stay there.

**Only test clips can be forgotten.** The record of a development clip is what keeps it and its
relatives out of test, and that of a quarantined clip keeps its bytes out. `forget` also tells you to
update first if a tree may still have the clip's link, if development has a copy of it, or if the
ledger has a leak from an earlier version. If it refuses any clip, it names each one with the reason,
forgets none and exits with 2.

`forget` reads no recordings. If a development clip's file is overwritten with a test clip, and you
forget that clip before an update has seen this, its test relatives stay in test.

## The manifest

RECORDINGS/clips.csv lists all the current clips, old and new. Give a clip several rows if it covers
several streets, days or sources. Other columns, and files that aren't listed, are ignored.

| Column | Meaning |
|-|-|
| `file` | The clip's path below RECORDINGS, which is also its link's path in a tree. |
| `drive` | The drive's name. |
| `source`, `first_frame`, `last_frame` | The stream that the clip was cut from, and its frames there, including both ends. |
| `street`, `day` | Where and when it was recorded. Case, spaces, punctuation and accents don't matter, but "Elm St" isn't "Elm Street". |
| `rain`, `dark`, `crowd` | `yes` or `no`, `true` or `false`, or `1` or `0`. |

A file with a development clip's bytes, but none of its frames, may be a failed recording or a real
copy. If it has a relative in test, the update stops and names it. Take a failed recording out of the
manifest. List a real copy with its twin's source and frames, which withdraws its test relatives.

## What's proved, and what isn't

The proofs start from the ledger, the manifest's rows, the files' digests and the links, as those
were read, and cover runs that don't panic. A clip counts as listed if the last update found it in the
manifest. The rules are in src/rules.stet.

These are proved of every ledger that `update` saves:
- No two related clips are on opposite sides.
- No clip is taken off the development side, and its drives, frames and streets are never forgotten.
  So neither it nor a relative can be assigned to test later.

These are proved of what developers can play:
- Before a real update can stop for a file or a link that's in the way, or for a twin, it has saved as
  development clips those that it found linked there. The same goes for each known clip that has had
  the bytes of a listed development clip's file, if earlier updates recorded those only outside
  development.
- An update that stops for a copy in development moves there each clip that has had the copy's bytes,
  unless a development clip has had them.
- Either save quarantines the test clips that are then related to development. Any other clip only
  moves if it has been written over one that ends up in development, and then it goes there too.

These are proved of every other ledger that `update` saves, starting from those moves:
- No test clip is related to the rows of a listed file that has a development clip's bytes. If the
  file has any of that clip's frames too, its test relatives are withdrawn. Otherwise the rule is
  checked on every update, which stops for just the files that would break it.
- A file that gets the bytes of a clip that's already in quarantine is never assigned to test. It's
  quarantined, unless those bytes are known in development too. This doesn't cover a file that had them
  at the last update, which may stay in test.
- No new clip enters test with a quarantined clip's bytes, even if the same update quarantines that
  clip. This doesn't cover one that already has a link in test, as after restoring a backup.
- Every listed clip has a place. The listed clips and their conditions are just the manifest's.
- A clip only gains the drives, frames and streets of its own rows, or of other files with its bytes.
  It only gains another file's if some such file has one of its frames too.
- A clip's link in development puts the clip there, and one in quarantine keeps it out of test. No
  link moves a clip to test, but a new clip that already has a link starts in that link's tree.
- Apart from that, only a test clip moves, and only to quarantine. It does so once it's related to a
  development clip, or its file is replaced by a quarantined one. A new clip that joins development
  only causes that if another file has its bytes and one of its frames.
- A new clip with no link is quarantined only if it's directly related to a clip on each side, listed
  or not, or another clip in quarantine, old or new, has had its bytes.

These are proved of the report and the trees:
- The report has a row for each tree, which counts just the listed clips assigned to it, once each,
  and those of them that show each condition.
- It has a row for each of the seven proportions, worked out from those counts and the goals. The row
  says MISSED just when the proportion is outside the tolerance, or is a share of no clips.
- An update that succeeds, and isn't a dry run, has saved a ledger and printed that ledger's report.
- Trees are only written from a ledger that has been saved, and a dry run writes neither.
- Replaced trees are only cleared away once the saved ledger has taken in the links found in them, and
  has every version that was found with a link.
- `check` only passes, and `update` only leaves the trees alone, if the links and report.txt that
  were found are just what the ledger calls for.
- `check` only passes if neither the ledger nor the manifest's rows relate clips on opposite sides,
  and the manifest has just the ledger's listed clips, with their conditions.

These are proved of the versions:
- `freeze` only saves a ledger once `check`'s search has found no differences. That ledger has one
  new version, of just the listed test clips and their recorded bytes, and is otherwise the same.
- No update changes a version's record, or assigns a withdrawn clip to test.
- A version holds just those of its frozen clips that are listed, are in test and have their frozen
  bytes. After an update that succeeds, that's by the digests that it has read.
- Its lost clips are just the others, each with the right reason. Its counts are of just the clips
  that it holds, once each.
- `check` only passes, and `update` only leaves the trees alone, if each version was found with links
  to just the clips that it holds, and with the test tree's permissions. Each of those links is then
  in the test tree too.

These are proved of `forget`:
- Its only write is one save of the ledger, which it has made if it succeeds. That ledger lacks just
  the given clips, and is otherwise the same.
- It never drops a clip that's listed, in development or in quarantine, or that has had the bytes of
  a file that it found in development. It saves no ledger with related clips on opposite sides.
- Each tree and each version calls for the same links afterwards, and has the same counts.

These are only tested:
- Reading the manifest, the ledger, the trees and their permissions, and hashing the files. So is
  telling which names are the same street, and whether two files with the same bytes start at the same
  frame.
- Noticing that a recording has changed or gone. `check` and `freeze` rely on that, and so does
  `update`, which only hashes a file again if its inode, size or times have changed.
- Telling which clip a link leads to, and what has been written over a file that's no longer listed.
- That copies which arrive together stay out of development too, and are only quarantined for cause.
- That an update stops first of all, and changes nothing, for a version that the ledger lacks.
- Writing the ledger to disk, and that `init` never replaces one.
- Looking for copies in development, and taking in their relatives' latest rows.
- The words with which an update stops, and which copies and clips they name.
- Which clips `check` names, and that it passes when nothing has changed, however names are spelled.
- That a clip stays on its side when it's renamed. The proofs only keep it from leaking.
- Laying the report's rows out as text, its rounded percentages and its last line.
- Which names and sets `freeze` accepts, the order of its refusals, and its exit codes and `lost`'s.
- Laying out the versions' counts and lost clips as lines, and those lines' order.
- That `forget` refuses a clip that a link may lead to, and succeeds when nothing is in the way. So is
  what it prints, that its save is whole after a crash, and that the report's text stays the same.
- Writing the links, their trees' permissions and report.txt, and deleting nobody's files. So is that
  the versions switch together with the test tree. The tests include crashes, power cuts, failing
  disks, two runs at once, and trees that are edited by hand at each moment of an update or a freeze.
- Keeping a group of new clips together, and how near the goals it gets. It tries every deal of up to
  16 new groups. With more it searches, and may miss a goal that some deal would meet.

It's checked at run time that the program only writes in SETS. It may read anywhere, since a link in
development may lead by way of any folder.

An update of a million tiny clips, half of them new, took 35 s and 1.7 GB. Real clips take longer,
since each new or changed file is read once in full. Copies of one clip each keep the rows of all the
others, so give identical failed recordings their own sources: 2,000 with one source made a ledger of
200 MB.

With a million clips, an update that found a link to a test clip in development took 58 s and 2.0 GB.

With a million clips, freezing the 200,000 in test took 36 s. Each such version added 16 MB to the
ledger, and about 8 s to an update that replaces the trees.

With a million listed clips and a million unlisted ones, forgetting 75,000 took 11 to 17 s and 2.1 GB.
