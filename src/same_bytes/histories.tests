// A helper for the tests in this folder.
import ../samples { ledger_testing, lettered_files, trees_of }

// Starts with "a" in development, "b" and "bc" in test and "ac" in quarantine. It then updates once
// for each listing, and shows the three trees, or the files that stop an update. Any clip that's
// free to will go to test.
pub fn after(listings: [Str]) -> List<Text> {
  var ledger = ledger_testing("b bc")
  ledger.update(lettered_files("a b bc ac"))
  for files in listings {
    _ = ledger.record_played(lettered_files(files), Set())
    ledger.update(lettered_files(files)) catch e {
      return ["stopped by {e.twins.keys().join(" ")}"]
    }
  }

  trees_of(ledger)
}
