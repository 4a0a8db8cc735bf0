# Reviews

## 2027-01-09, at ff5b520

Tried on the built program:
- 600 random histories of new, unlisted, renamed, copied, corrected and replaced clips, moved links,
  `freeze` and `forget`, checked against rules 1, 2, 5, 10 and 16 and the versions' trees.
- `forget` killed, or given a full disk, at each call that opens, writes, syncs or renames. 60 runs of
  `forget`, `update` and `freeze` at once. A ledger that's cut short, restored or a link.
- Odd manifests, names, dates and frames, links of many kinds, sets and recordings inside each other,
  clips of 4 GB, a million clips, and 60 deals of 17 groups against a full search.

The small cases below start from this, which puts d.mp4 in development and t.mp4 in test:

```sh
mkdir rec; echo d > rec/d.mp4; echo t > rec/t.mp4; holdout init sets
echo file,drive,source,first_frame,last_frame,street,day,rain,dark,crowd > rec/clips.csv
echo d.mp4,d,log-d,0,99,Elm,2027-01-04,no,no,no >> rec/clips.csv; holdout update sets rec --test 0
echo t.mp4,t,log-t,0,99,Oak,2027-01-04,no,no,no >> rec/clips.csv; holdout update sets rec --test 100
```

### Bugs, worst first

**1. A test clip that an update finds linked in development can stay in test.**

```sh
holdout freeze sets rec v1
ln -sr rec/t.mp4 sets/development/hard.mp4    # Developers can now play t.mp4.
holdout update sets rec                       # Exits 2: "move it out of the sets, and run again".
rm sets/development/hard.mp4; holdout update sets rec
```
- Right: t.mp4 becomes a development clip, and v1 loses it. The spec and rule 2 say that a clip that
  has been on the development side is never in test. That's what happens with
  `ln -s "$PWD/rec/t.mp4"` or `cp` in place of `ln -sr`.
- Seen: the update names no clip, records nothing, and has the user remove the only evidence. t.mp4
  stays in test and in v1, and `check` and `lost` exit 0.
- The same goes for `ln -s ../test/t.mp4` or `ln -s "$PWD/sets/test/t.mp4"` under another name, and for
  a relative link that keeps its name in a subfolder, such as development/hard/t.mp4.
- So it does for the program's own link, moved into a real folder that has taken the place of
  sets/development, though a copy there counts. `forget` also drops an unlisted test clip that has a
  link in such a folder, where NOTES.md says that it refuses.

**2. Of two identical files that arrive together, one can be quarantined while the other enters test.**

```sh
echo same > rec/x.mp4; cp rec/x.mp4 rec/y.mp4
echo x.mp4,t,log-x,0,99,Elm,2027-01-04,no,no,no >> rec/clips.csv
echo y.mp4,y,log-x,10,99,Ash,2027-01-04,no,no,no >> rec/clips.csv
holdout update sets rec
```
- Right: y.mp4 stays out of test. By rule 8, copying a quarantined recording never gets it there, and
  the files share frames as well as bytes. Both are quarantined if y.mp4 comes one update later, or
  starts at frame 0. The exceptions in NOTES.md don't cover two new files.
- Seen: x.mp4 goes to quarantine and y.mp4 to test, where later updates leave it, and `check` passes.
  So test holds footage that the manifest puts on a development clip's street and day. The same
  happens if y.mp4 has frames 500 to 599.

**3. A large archive from one source takes nine times as long if it's listed newest first.**
- Input: a million tiny clips in drives of 50, all with the source `front`. Clip i has the frames
  2000i to 2000i + 899, and the rows run from the last clip to the first.
- Right: about 10 s for `check`, or for an update with nothing to do, as with the rows oldest first.
- Seen: 81 s and 91 s. The extra time grows faster than the archive: at 300,000 clips it's 4 s.

A small one: a clip that's a link to `../rec/real/a` is refused with "access is denied", and advice
about package.stet, though it leads to a file inside RECORDINGS. Links to `real/a` and to its absolute
path work.

### Named gaps, for the owner to decide

Each was tried, and does what NOTES.md says.
- **`forget` refuses development and quarantined clips.** Unlist d.mp4, and add a clip of drive t on
  Elm. It's quarantined, and `why` blames the deleted clip. That's the ticket's own complaint, and it's
  only mended for deleted test clips. At the default goal, about four clips in five are in development.
- **A forgotten clip's copy in development isn't recognized.** The update only says to move it out. The
  clip's drive stays in test, and the clip itself returns to test if it's listed again.
- **A test clip can escape its withdrawal by a rename.** In one update, correct d.mp4's street to Oak,
  and rename t.mp4 to u.mp4 with another street. t.mp4 is quarantined, and its bytes stay in test as
  u.mp4.
- **A test clip stays when its copy is quarantined.** List a copy of t.mp4 in drive d, with frames 10
  to 99 of log-t. The same footage is then in quarantine and in test.
- **Some accents still count.** Łódzka and Lodzka on one day went to opposite sides, though README.md
  says without exception that accents don't matter.
- **Restoring an older ledger loses the versions that were frozen since.** The next update deletes
  their trees, the only record left, and exits 0 without a word about them.
