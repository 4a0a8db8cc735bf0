# Notes

## Open questions about the spec
There are none.

## Rules that must always hold
1. No two related clips are ever on opposite sides, and `check` never passes while the manifest
   relates two that are.
2. A clip that has been on the development side never enters the test tree, and nor does a clip
   that's related to it, even after it has been deleted or renamed. It has also been on that side once
   an update has found that a link there plays it, or has recorded its copy there.
3. No update succeeds with a test clip related to a listed file that has a development clip's bytes.
4. Renaming or copying a quarantined recording never gets it into the test tree, even in the very
   update that quarantines it.
5. The program never moves a clip, unless leaving it in the test tree would break one of rules 1 to 4.
   A quarantined clip only moves to development, once developers have had it.
6. The program quarantines a clip only if it, or a file with its bytes, would connect the two sides,
   or by rule 4.
7. The reported counts match the trees exactly, even after a crash, and every missed proportion is
   stated.
8. The recordings are never changed, and nobody's files are deleted. Nor does an update delete the
   links of a version that the ledger lacks.
9. A version never gains a clip, and its tree never holds one that the test tree doesn't, even after a
   crash. No successful update leaves it a clip with other bytes.
10. Every frozen clip is either held or named by `lost`, and a version's counts match its tree exactly.
11. `forget` forgets all the clips that it's given or none, even after a crash, and never any other. It
    changes no listed clip's place, no tree and no report.
12. However its names are spelled, a manifest passes `check` straight after a successful update.

## Other rules
- A clip's drive, frames, street and conditions are taken on trust from clips.csv. No video is decoded.
- When a correction relates two clips on opposite sides, the test clip goes to quarantine.
- The program never lets a clip out of quarantine, since anyone may have looked at it there. So a
  typo in the manifest can cost clips for good.
- A chain through a quarantined clip doesn't relate its ends.
- A new recording under an old name is the old clip, since the old link shows it at once. So reusing
  a development clip's name withdraws the test relatives for good.
- If a development clip's file gets bytes that earlier updates recorded only outside development, each
  clip that has had them, listed or not, moves there. That's recorded first, as a link is.
  - As with a copy, it covers a clip that has only just been listed or given those bytes.
  - The file of a clip that only joins development in this update, by a link, a copy or this rule,
    counts too. So does that of one that has just left the manifest, if it can be read.
  - An overwriting that an earlier version has already taken in isn't found again.
- If a test clip is renamed or copied in the very update that withdraws it, the new name is
  quarantined. But if a correction withdraws it, and the new name is directly related to development,
  that's placed as a new clip.
- The proportions are for both trees, and the test tree comes first if they can't both be met.
- Proportions count clips, not frames, and leave out quarantine. A clip shows a condition if any of
  its rows does.
- When goals conflict, the order is: neither tree empty, the test tree's size, its conditions, and
  then development's conditions. `--test 0` or `--test 100` sends every free group to one side.
- A goal for a condition can be changed, but not unset.
- A new group that reaches both sides joins the one that more of its clips touch, or development in
  a tie. Only its clips that touch the other side can be quarantined.
- A clip that leaves the manifest leaves the trees and the counts. It still binds its relatives, and
  returns to the same place, unless it's a test clip whose bytes are in quarantine too. That lasts
  until it's forgotten.
- A clip keeps every drive, span of frames, street and content that it has been listed with under
  its name.
- A listed file outside development has a twin if a development clip, listed or not, has had its bytes.
  - If their frames overlap, the twin gains the file's rows, frames and all, and its test relatives
    are withdrawn. That goes for any frames that the twin has had or gained.
  - Otherwise the twin gains nothing. If the file's rows would have a relative in test, even one
    that's no longer listed, the update or dry run stops. It names each such file and a twin, and
    records only links in development and overwritings, as below. A clip that's renamed and given
    other frames at once stops it in the same way.
  - A clip that only joins development in this update is a twin too. So of two new files with the
    same bytes, the second may stop the update, or withdraw its test relatives if their frames
    overlap. If they start at the same frame, they're one clip, and both are quarantined instead.
- New files with the same bytes are all quarantined if one of them is, unless development had those
  bytes before, or only the others tie that one to development. Those are twins, as above.
- A file that gets a quarantined clip's bytes is quarantined, whatever its rows say, unless those
  bytes have been in development too. A clip that had them at the last update stays where it is.
- Drives, sources and streets are compared without regard to case or extra spaces. Invisible
  characters don't count either, and Turkish ı and İ count as i, whatever further dots follow them.
- Streets are also compared without punctuation, spaces or the accents U+0300 to U+036F, unless the
  name has nothing else. Case goes first, which makes the Greek accent U+0345 the letter ι.
- Punctuation is what Unicode calls so, and the four marks `` ` ´ ʻ ʼ ``, which people type as
  apostrophes. Other symbols, such as `+` and `°`, still count.
- If an earlier version left a test clip related to development, listed or not, `check` prints
  `related to development: CLIP` until the next update withdraws it.
- Files with the same bytes that start at the same frame of the same source are one clip, and share
  their drives, frames and streets. Empty files aren't copies of each other.
- A bad row, or a listed clip that isn't a regular file, stops the update before anything changes. A
  clip may be a link, but only to a file inside RECORDINGS.
- Links are absolute, and an update mends them if RECORDINGS has moved. They show a file as it is
  now, so update after replacing a recording.
- A link that someone moves into development stays there for good, and its relatives leave the test
  tree. One that's moved from test to quarantine stays too. Other moves are undone. A link to a
  listed clip that the ledger hasn't placed, as after restoring a backup, counts as its old place.
- That goes for a link that's moved during an update too. The update then starts over, so the link
  may be back in its old tree for a moment, or after an error until the next update. `check` says so.
- A link in development counts for the clip whose file it leads to, listed or not, by any route, and
  is then replaced by that clip's own link. If several clips are names for that file, it counts for
  them all, unless it has the path of one.
  - The update records that and withdraws the test relatives first, as if by an update of its own. If
    it then stops, it names the clips. A dry run that stops says that it has recorded nothing.
  - That covers a link in replaced trees, or in a real folder in place of sets/development.
  - A bad manifest, or a folder in the trees that can't be listed, stops it before any link is found.
- Anything in a tree but folders and links to clips stops the update, and is left where it is. Outside
  development, or if it leads to no clip's file, a link goes by its text. One at a clip's path that
  leads to the same path in another folder passes for that clip's link from before a move, and is
  replaced.
- A non-empty regular file in development, under any name, counts as moving there the link of each
  clip that has had its bytes, unless a development clip has had them too.
  - The update names the copy and its clips, and stops. First it records the move and withdraws the
    test relatives, and takes no other rows, links outside development or options. The trees
    follow at the next update. A dry run records nothing, and says so.
  - That covers a clip that has only just been listed or given those bytes, and a copy in replaced
    trees, or in a real folder that has taken the place of sets/development.
  - A bad manifest, or a file there that can't be read, stops the update before any copy is found.
- An update that changes anything replaces the trees' real folders, so reach them through SETS's own
  names. Trees that are already right are left alone.
- The program doesn't keep developers out of the test tree or the recordings. It does carry each
  tree's owner, group, mode and ACLs over to its replacement. The user who updates has to be able to
  write there, so a read-only tree stops the update. Other folders, and trees that were deleted or
  lost `.current`, are made afresh under that user's umask.
- A ledger whose parts name different clips is refused as damaged. Other edits to it are believed.
- `check` prints `manifest changed: CLIP` for a clip that has been added or removed, shows other
  conditions, or is listed with a drive, a frame or a street and day that it has never had. So rows
  may be reordered, respelled, dropped or cut up. A bad or missing manifest is an error.
- Runs on the same sets wait for each other.
- `forget` only takes test clips that the last update didn't list. A forgotten clip binds no other,
  and is a new clip if it's listed again. Clips that it sent to quarantine stay there.
  - It refuses a development clip, since that or a relative could then enter test. So a deleted one
    still costs new clips that would connect it to test, and still shows in `why`.
  - It refuses a quarantined clip, since that could then leave quarantine, and a renamed copy could
    enter test. Keeping it costs only files with its name or its bytes.
  - It refuses a clip while development holds a copy of it, or a link in any tree may lead to it, as
    after an update that crashed. Either may show that developers have had it, so update first.
    It follows links in development as an update does, and finds the recordings by the other links.
  - It refuses every clip while `check` would print `related to development`.
  - A copy of a forgotten clip that turns up in development later isn't recognized, and so withdraws
    no relatives.
- `freeze` records the listed test clips and their bytes as a version, and places and moves no clip.
  It refuses, changing nothing, a bad or used name, then sets that fail `check`, then an empty test tree.
  - In sets with no versions, `update` and `check` ignore something of yours called SETS/frozen.
    `freeze` refuses until it's moved, after those three refusals.
  - After a crash or an error, the version either doesn't exist or is whole after the next update.
  - If a link is moved out of test while it runs, it may keep the version but exit with 2. The next
    update takes in the move.
- Every update makes a version hold just its frozen clips that aren't lost. A clip is lost for good
  once it's assigned to development or quarantine, and otherwise while it's unlisted or has other bytes.
  A forgotten clip still counts among the frozen, and is unlisted until it's placed again.
- A version's line and `lost` come from the ledger. So after an update that stopped or crashed, they
  may be ahead of the version's tree.
- A folder among the versions that has a link at any depth, and that the ledger lacks, stops an update
  before it looks at anything else. That goes for one in replaced trees, or behind a deleted
  SETS/frozen, too. A folder with no links, such as a version that had lost every clip, doesn't.
- A version's tree switches with the other trees, and is checked and mended as they are.
  - A link that's moved out of it counts as moved from test. One that's moved anywhere into
    SETS/frozen changes no clip's place, and is undone, unless it's in such a folder.
  - `check` prints `missing: frozen/NAME` if the tree's own folder is gone, even an empty one.
  - It has the test tree's owner, group, mode and ACLs, and an update undoes any others that it's given.
    SETS/frozen itself is made afresh under the user's umask.
  - Closing test closes the versions at the next update, even one that has nothing else to do. Until
    then `check` prints `other permissions than test: frozen/NAME`, and so `freeze` refuses.
