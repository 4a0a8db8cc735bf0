// The command line.
import cli
import ./goals { Goals, Percent }

// Divides recorded drives into development and test trees of links, without leaks.
pub type Command =
  | init(sets: cli.File)  // start new, empty sets
  | update(sets: cli.File, recordings: cli.File, UpdateOptions)  // place the clips in clips.csv
  | check(sets: cli.File, recordings: cli.File)  // compare the trees with the ledger
  | freeze(sets: cli.File, recordings: cli.File, name: cli.AnyText)  // make a version of test
  | lost(sets: cli.File, name: cli.AnyText)  // list the clips that a version has lost
  | forget(sets: cli.File, clips: ClipNames)  // drop unlisted test clips from the record
  | why(sets: cli.File, clip: Text)  // say what ties a clip to each side

pub type ClipNames = List<cli.AnyText> where it.size > 0

pub data UpdateOptions {
  test: Percent?,       // the test tree's share of the clips (at first 20)
  rain: Percent?,       // the share of rainy clips in each tree
  dark: Percent?,       // the share of dark clips in each tree
  crowd: Percent?,      // the share of crowded clips in each tree
  tolerance: Percent?,  // how far a share may be from its goal (at first 2)
  dry_run: Bool,        // print the report, but change nothing
}

pub Command is cli.Cli

pub UpdateOptions is cli.Cli {
  test as "--test PERCENT",
  rain as "--rain PERCENT",
  dark as "--dark PERCENT",
  crowd as "--crowd PERCENT",
  tolerance as "--tolerance POINTS"
}

// A goal that isn't given stays as it was.
pub fn UpdateOptions.applied_to(self, goals: Goals) -> Goals {
  Goals {
    test: @test else goals.test,
    rain: @rain else goals.rain,
    dark: @dark else goals.dark,
    crowd: @crowd else goals.crowd,
    tolerance: @tolerance else goals.tolerance,
  }
}
