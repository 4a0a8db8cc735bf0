# Reviews

## 2027-01-09, at ff5b520

Tried on the built program:
- 600 random histories of new, unlisted, renamed, copied, corrected and replaced clips, moved links,
  `freeze` and `forget`, checked against rules 1, 2, 5, 10 and 16 and the versions' trees.
- `forget` killed, or given a full disk, at each call that opens, writes, syncs or renames. 60 runs of
  `forget`, `update` and `freeze` at once. A ledger that's cut short, restored or a link.
- Odd manifests, names, dates and frames, links of many kinds, sets and recordings inside each other,
  clips of 4 GB, a million clips, and 60 deals of 17 groups against a full search.

The small cases below start from this, which puts d.mp4 in development and t.mp4 in test:

```sh
mkdir rec; echo d > rec/d.mp4; echo t > rec/t.mp4; holdout init sets
echo file,drive,source,first_frame,last_frame,street,day,rain,dark,crowd > rec/clips.csv
echo d.mp4,d,log-d,0,99,Elm,2027-01-04,no,no,no >> rec/clips.csv; holdout update sets rec --test 0
echo t.mp4,t,log-t,0,99,Oak,2027-01-04,no,no,no >> rec/clips.csv; holdout update sets rec --test 100
```

### Bugs, worst first

**1. A test clip that an update finds linked in development can stay in test.**

```sh
holdout freeze sets rec v1
ln -sr rec/t.mp4 sets/development/hard.mp4    # Developers can now play t.mp4.
holdout update sets rec                       # Exits 2: "move it out of the sets, and run again".
rm sets/development/hard.mp4; holdout update sets rec
```
- Right: t.mp4 becomes a development clip, and v1 loses it. The spec and rule 2 say that a clip that
  has been on the development side is never in test. That's what happens with
  `ln -s "$PWD/rec/t.mp4"` or `cp` in place of `ln -sr`.
- Seen: the update names no clip, records nothing, and has the user remove the only evidence. t.mp4
  stays in test and in v1, and `check` and `lost` exit 0.
- The same goes for `ln -s ../test/t.mp4` or `ln -s "$PWD/sets/test/t.mp4"` under another name, and for
  a relative link that keeps its name in a subfolder, such as development/hard/t.mp4.
- So it does for the program's own link, moved into a real folder that has taken the place of
  sets/development, though a copy there counts. `forget` also drops an unlisted test clip that has a
  link in such a folder, where NOTES.md says that it refuses.

**2. Of two identical files that arrive together, one can be quarantined while the other enters test.**

```sh
echo same > rec/x.mp4; cp rec/x.mp4 rec/y.mp4
echo x.mp4,t,log-x,0,99,Elm,2027-01-04,no,no,no >> rec/clips.csv
echo y.mp4,y,log-x,10,99,Ash,2027-01-04,no,no,no >> rec/clips.csv
holdout update sets rec
```
- Right: y.mp4 stays out of test. By rule 8, copying a quarantined recording never gets it there, and
  the files share frames as well as bytes. Both are quarantined if y.mp4 comes one update later, or
  starts at frame 0. The exceptions in NOTES.md don't cover two new files.
- Seen: x.mp4 goes to quarantine and y.mp4 to test, where later updates leave it, and `check` passes.
  So test holds footage that the manifest puts on a development clip's street and day. The same
  happens if y.mp4 has frames 500 to 599.

**3. A large archive from one source takes nine times as long if it's listed newest first.**
- Input: a million tiny clips in drives of 50, all with the source `front`. Clip i has the frames
  2000i to 2000i + 899, and the rows run from the last clip to the first.
- Right: about 10 s for `check`, or for an update with nothing to do, as with the rows oldest first.
- Seen: 81 s and 91 s. The extra time grows faster than the archive: at 300,000 clips it's 4 s.

A small one: a clip that's a link to `../rec/real/a` is refused with "access is denied", and advice
about package.stet, though it leads to a file inside RECORDINGS. Links to `real/a` and to its absolute
path work.

### Named gaps, for the owner to decide

Each was tried, and does what NOTES.md says.
- **`forget` refuses development and quarantined clips.** Unlist d.mp4, and add a clip of drive t on
  Elm. It's quarantined, and `why` blames the deleted clip. That's the ticket's own complaint, and it's
  only mended for deleted test clips. At the default goal, about four clips in five are in development.
- **A forgotten clip's copy in development isn't recognized.** The update only says to move it out. The
  clip's drive stays in test, and the clip itself returns to test if it's listed again.
- **A test clip can escape its withdrawal by a rename.** In one update, correct d.mp4's street to Oak,
  and rename t.mp4 to u.mp4 with another street. t.mp4 is quarantined, and its bytes stay in test as
  u.mp4.
- **A test clip stays when its copy is quarantined.** List a copy of t.mp4 in drive d, with frames 10
  to 99 of log-t. The same footage is then in quarantine and in test.
- **Some accents still count.** Łódzka and Lodzka on one day went to opposite sides, though README.md
  says without exception that accents don't matter.
- **Restoring an older ledger loses the versions that were frozen since.** The next update deletes
  their trees, the only record left, and exits 0 without a word about them.

## 2027-01-09, second review, at 1bbebec

This one looked where the first didn't, and doesn't repeat its findings. Tried on the built program:
- 1,500 random histories that also overwrite one recording with another, and put copies in development.
  They checked that a dry run says what the update does, that a second update with shuffled rows moves
  nothing, that no bytes seen in development are in test, and rules 12 to 14. One failed, as bug 2.
- 31,000 Unicode names as drives, sources and streets, saved and read back. 28 odd clip names through
  `update`, `freeze`, `check`, `why` and `forget`. Odd arguments, paths, file times and CSV, closed output,
  running from inside a tree, and sets and recordings that are moved or copied.
- 280 deals of 25 to 5,000 groups, each built from a known answer.
- 200,000 free groups, a million rows for 20 clips, 61 versions, a folder for each of 100,000 clips, and
  100,000 clips renamed or copied at once. No run took over 20 s.

Each case below starts afresh from the first review's setup, with d.mp4 in development and t.mp4 in test.

### Bugs, worst first

**1. A test clip that's renamed to a development clip's name leaves its relatives in test.**

```sh
echo t2 > rec/t2.mp4
echo t2.mp4,t,log-t,50,199,Oak,2027-01-04,no,no,no >> rec/clips.csv
holdout update sets rec; holdout freeze sets rec v1
mv rec/t.mp4 rec/d.mp4; sed -i /^t.mp4/d rec/clips.csv    # development/d.mp4 now plays t.mp4.
holdout update sets rec
```
- Right: t2.mp4 is withdrawn, or the update stops. It shares a drive, a street and 50 frames with footage
  that developers now have. Rule 2 holds "even after it has been deleted or renamed", and NOTES.md says
  that reusing a development clip's name "withdraws the test relatives for good, or stops the update".
  It does stop if t.mp4 is copied there and stays listed.
- Seen: the update exits 0 and names nothing. t2.mp4 stays in test and in v1, `check` passes, and a later
  clip of drive t joins test. Yet `why sets t.mp4` shows both ties: "the same bytes" as development/d.mp4,
  and "drive t" with test/t2.mp4.

**2. An update can name a test clip's copy in development, and still leave the clip in test.**

```sh
holdout freeze sets rec v1
cp rec/t.mp4 rec/d.mp4                       # A development recording is overwritten by mistake.
cp sets/test/t.mp4 sets/development/x.mp4
holdout update sets rec                      # Exits 2, and calls x.mp4 a copy of d.mp4.
rm sets/development/x.mp4; echo d > rec/d.mp4; holdout update sets rec
```
- Right: t.mp4 leaves test and v1, as it does without the overwriting. README.md says that the update
  first records the clip, and that a copy only has to stay until an update has named it.
- Seen: the first update records nothing of either clip, so t.mp4 stays in test and in v1, and `check` and
  `lost` exit 0. It takes two slips between updates, so it should be rare.

**3. A drive whose name has a doubly dotted İ never passes `check`, and can be on both sides.**

The name below is U+0130 U+0307 and `zmir`. That's what "İzmir" becomes if it's put in lower case by
Unicode's default rules, and then capitalized by the Turkish ones. U+0131 U+0307 does the same.

```sh
drive=$(printf '\304\260\314\207zmir'); echo a > rec/a.mp4; echo b > rec/b.mp4
echo a.mp4,$drive,log-a,0,99,Ash,2027-01-04,no,no,no >> rec/clips.csv
holdout update sets rec --test 0; holdout check sets rec
sed -i /^a.mp4/d rec/clips.csv
echo b.mp4,$drive,log-b,0,99,Fir,2027-01-04,no,no,no >> rec/clips.csv
holdout update sets rec --test 100
```
- Right: `check` passes straight after an update. b.mp4 joins development, since its drive is spelled
  byte for byte as a.mp4's was (rule 2).
- Seen: `check` prints `manifest changed: a.mp4` however often you update, so `freeze` refuses too. The last
  update puts b.mp4 in test and exits 0. `check` then calls it related to development, and one more
  update quarantines it for good.

Two small ones:
- With 4,000 identical failed recordings in development, each with its own source, a `cp -rL` of that tree
  into itself makes the update print 16 million lines, or 1.35 GB. It names every clip for every copy.
- A manifest with two extra columns that are both called `note` is refused, though README.md says that
  other columns are ignored.

### Named gaps, for the owner to decide

Each was tried, and does what NOTES.md or README.md says.
- **A link can be taken for the wrong clip, without a word.** Add tue/t.mp4 to test, and run
  `ln -sr rec/tue/t.mp4 sets/development/`. The update exits 0, moves the unrelated t.mp4 to development
  for good, and replaces the link. tue/t.mp4, which developers could play, stays in test.
- **An update that stops forgets the links that it found.** Copy t.mp4's own link into development/hard,
  beside a notes.txt. The update only names notes.txt. Move the folder out, and t.mp4 stays in test.
- **So does one that stops for a twin.** With t2.mp4 as in bug 1, run `cp rec/t.mp4 rec/d.mp4`. The update
  says that development has t.mp4's bytes. Restore d.mp4, and both clips stay in test and in v1. Or take
  t.mp4 out of the manifest, as the message suggests, and that's bug 1.
- **A recording that reaches development before it's listed can enter test.** The update only says to
  move the copy out, and keeps no record of its bytes.
- **A rename drops a clip's old rows.** Give t.mp4 a second row on Ash, shared with another test drive.
  Rename it to u.mp4 without that row, update, and move its link to development. The Ash drive stays in
  test, though the ledger still has those bytes on Ash, under the old name.
- **A change that keeps a file's times is never noticed.** A tool that edits t.mp4 through `mmap`, and had
  already written to that page before an update, changed it to d.mp4's bytes. `check`, `update` and
  `lost` all exited 0, with the same bytes in development and in v1.
- **The search can miss goals that some deal meets.** That happened in 1 of the 280 deals, with 25 groups
  and a tolerance of 0.5. The report stated the misses.
