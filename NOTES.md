# Notes

## Open questions about the spec
- **Where do a clip's drive, frames, street and conditions come from?** The spec doesn't say. Here
  they come from a manifest, clips.csv, and are taken on trust. No video is decoded.
- **Which rule wins when a correction relates two clips that are already on opposite sides?** "No
  leaks" wins over "old assignments are fixed": the test clip goes to quarantine.
- **Can a clip leave quarantine?** Here it can't, since anyone may have looked at it there. So a
  typo in the manifest can cost clips for good.
- **Are the proportions for the test tree or for both?** Here they're for both, and the test tree
  comes first when the recordings can't satisfy both.

## Rules that must always hold
1. No two related clips are ever on opposite sides.
2. A clip that has been on the development side never enters the test tree, and nor does a clip
   that's related to it, even after it has been deleted.
3. A clip stays where it was put, unless leaving it in the test tree would break rule 1 or 2.
4. A clip is quarantined only if it would connect the two sides.
5. The reported counts match the trees exactly, even after a crash.
6. Every missed proportion is stated.
7. The recordings are never changed, and nobody's files are deleted.
