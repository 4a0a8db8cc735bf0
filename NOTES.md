# Notes

## Open questions about the spec
There are none.

## Rules that must always hold
1. No two related clips are ever on opposite sides, and `check` never passes while the manifest
   relates two that are.
2. A clip that has been on the development side never enters the test tree, and nor does a clip
   that's related to it, even after it has been deleted or renamed. It has also been on that side once
   an update has found that a link there plays it, or has recorded its copy there.
3. No update succeeds with a test clip related to a listed file that has a development clip's bytes.
4. Renaming or copying a quarantined recording never gets it into the test tree, even in the very
   update that quarantines it.
5. The program never moves a clip, unless leaving it in the test tree would break one of rules 1 to 4.
   A quarantined clip only moves to development, once developers have had it.
6. The program quarantines a clip only if it, or a file with its bytes, would connect the two sides,
   or by rule 4.
7. The reported counts match the trees exactly, even after a crash, and every missed proportion is
   stated.
8. The recordings are never changed, and nobody's files are deleted. Nor does an update delete the
   links of a version that the ledger lacks.
9. A version never gains a clip, and its tree never holds one that the test tree doesn't, even after a
   crash. No successful update leaves it a clip with other bytes.
10. Every frozen clip is either held or named by `lost`, and a version's counts match its tree exactly.
11. `forget` forgets all the clips that it's given or none, even after a crash, and never any other. It
    changes no listed clip's place, no tree and no report.
12. However its names are spelled, a manifest passes `check` straight after a successful update.

## Other rules

### Placing clips
- Proportions count clips, not frames, and leave out quarantine. A clip shows a condition if any of
  its rows does.
- When goals conflict, the order is: neither tree empty, the test tree's size, its conditions, and
  then development's conditions. `--test 0` or `--test 100` sends every free group to one side.
- A goal for a condition can be changed, but not unset.
- A new group that reaches both sides joins the one that more of its clips touch, or development in
  a tie. Only its clips that touch the other side can be quarantined.
- A chain through a quarantined clip doesn't relate its ends.
- A clip keeps every drive, span of frames, street and content that it has been listed with under
  its name.
- A new recording under an old name is the old clip, since the old link shows it at once. So reusing
  a development clip's name withdraws the test relatives for good.

### The manifest and the ledger
- Drives, sources and streets are compared without regard to case or extra spaces. Invisible
  characters don't count either, and Turkish ı and İ count as i, whatever further dots follow them.
- The accents that a street is compared without are U+0300 to U+036F. Case goes first, which makes the
  Greek accent U+0345 the letter ι. A name with nothing but accents and punctuation keeps them.
- Punctuation is what Unicode calls so, and the four marks `` ` ´ ʻ ʼ ``, which people type as
  apostrophes. Other symbols, such as `+` and `°`, still count.
- A bad row, or a listed clip that isn't a regular file or a link to one, stops the update before
  anything is recorded, even a link or a copy in development.
- `check` prints `manifest changed: CLIP` for a clip that has been added or removed, shows other
  conditions, or is listed with a drive, a frame or a street and day that it has never had. So rows
  may be reordered, respelled, dropped or cut up. A bad or missing manifest is an error.
- If an older program left a test clip related to development, listed or not, `check` prints
  `related to development: CLIP` until the next update withdraws it.
- A ledger whose parts name different clips is refused as damaged. Other edits to it are believed.
- Runs on the same sets wait for each other.

### Files with the same bytes
- Empty files don't count as having the same bytes.
- Files with the same bytes that start at the same frame of the same source are duplicates. They're
  one clip, and share their drives, frames and streets.
- A twin is any development clip, listed or not, that has had the bytes of a listed file outside
  development.
  - If their frames overlap, the twin gains the file's rows, frames and all. That goes for any frames
    that the twin has had or gained.
  - Otherwise the twin gains nothing, and even a test relative that's no longer listed stops the update
    or dry run. So does a clip that's renamed and given other frames at once, if it has such a relative.
  - A clip that only joins development in this update is a twin too. So of two new files with the
    same bytes, the second may stop the update, or withdraw its test relatives if their frames
    overlap. If they're duplicates, both are quarantined instead.
- A file that gets a quarantined clip's bytes follows it whatever its rows say, and so does a test clip
  that returns to the manifest with them.
- New files with the same bytes are all quarantined if one of them is, unless development had those
  bytes before, or only the others tie that one to development. Those are twins.
- If a test clip is renamed or copied in the very update that withdraws it, the new name is
  quarantined. But if a correction withdraws it, and the new name is directly related to development,
  that's placed as a new clip.

### What developers have had
- A link, a copy or an overwriting counts for a clip whether it's listed or not, and even if it has only
  just been listed or given those bytes.
- A link or a copy also counts in replaced trees, and in a real folder in place of SETS/development. A
  folder in the trees that can't be listed stops the update before either is found, and a file there
  that can't be read stops it before any copy is.
- A link is replaced by its clip's own. If several clips are names for its file, it counts for them
  all, unless it has the path of one.
- A copy moves each clip that has had its bytes, unless a development clip has had them too. An update
  that stops for it takes in no other rows, links outside development or options.
- An overwriting moves each clip that has had the bytes, if earlier updates recorded those only outside
  development. The file of a clip that only joins development in this update counts too, and so does
  that of one that has just left the manifest, if it can be read.
- Links and overwritings are recorded as if by an update of their own. An update that then stops names
  those clips, and the trees follow at the next one. A dry run says that it has recorded nothing.

### The trees
- Links are absolute, and an update mends them if RECORDINGS has moved. They show a file as it is
  now, so update after replacing a recording.
- A link that someone moves from test to quarantine stays there. Other moves, except into development,
  are undone. A link to a listed clip that the ledger hasn't placed, as after restoring a backup,
  counts as its old place.
- A link that's moved during an update counts too. The update then starts over, so the link may be
  back in its old tree for a moment, or after an error until the next update. `check` says so.
- Outside development, a link goes by its text. One at a clip's path that leads to the same path in
  another folder passes for that clip's link from before a move, and is replaced.
- An update that changes anything replaces the trees' real folders, so reach them through SETS's own
  names. Trees that are already right are left alone.
- Each tree's owner, group, mode and ACLs are carried over to its replacement. The user who updates has
  to be able to write there, so a read-only tree stops the update. Other folders, SETS/frozen among
  them, and trees that were deleted or lost `.current`, are made afresh under that user's umask.

### Versions
- `freeze` places and moves no clip. If a link is moved out of test while it runs, it may keep the
  version but exit with 2, and the next update takes in the move.
- After a crash or an error in `freeze`, the version either doesn't exist or is whole after the next
  update.
- In sets with no versions, `update` and `check` ignore something of yours called SETS/frozen. `freeze`
  refuses until it's moved, after its other refusals.
- A version's line and `lost` come from the ledger. So after an update that stopped or crashed, they
  may be ahead of the version's tree.
- A version's tree switches with the other trees, and is checked and mended as they are. `check` prints
  `missing: frozen/NAME` if its folder is gone, even an empty one, and
  `other permissions than test: frozen/NAME` until an update has given it test's.
- A link that's moved out of a version counts as moved from test. One that's moved into SETS/frozen
  changes no clip's place, and is undone, unless it's in a version that the ledger lacks.
- Any folder among the versions that the ledger lacks counts as such a version if it has a link at any
  depth, even in replaced trees or behind a deleted SETS/frozen. It stops an update before anything
  else does.
