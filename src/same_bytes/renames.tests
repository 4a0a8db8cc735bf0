import ../samples { ledger_testing, lettered_files, trees_of }

// Starts with "a" in development, "b" and "bc" in test and "ac" in quarantine. It then updates once
// for each listing, and shows the three trees, or the files that stop an update. Any clip that's
// free to will go to test.
fn after(listings: [Str]) -> List<Text> {
  var ledger = ledger_testing("b bc")
  ledger.update(lettered_files("a b bc ac"))
  for files in listings {
    _ = ledger.record_played(lettered_files(files), Set())
    ledger.update(lettered_files(files)) catch e {
      return ["stopped by {e.twins.keys().join(" ")}"]
    }
  }

  trees_of(ledger)
}

test "a renamed clip stays on its side" { expect after(["x=a y=b bc ac"]) == ["x", "bc y", "ac"] }

test "a correction reaches a development clip under its new name" {
  expect after(["c=a b bc"]) == ["c", "b", "bc"]

  // The clip is away for a run, takes the name of a quarantined clip, or is copied first.
  expect after(["b bc", "c=a b bc"]) == ["c", "b", "bc"]
  expect after(["ac=a b bc"]) == ["", "b", "bc ac"]
  expect after(["a c=a b bc", "c=a b bc"]) == ["c", "b", "bc"]
}

test "that correction still binds once the new name is gone" {
  expect after(["ac=a", "cx"]) == ["cx", "", ""]
}

test "a clip that's written over a development clip joins it, and withdraws its relatives" {
  expect after(["a=b b bc"]) == ["a b", "", "bc"]
  expect after(["a~b bc"]) == ["a", "", "bc"]
  expect after(["b bc", "a~b bc"]) == ["a", "", "bc"]
  expect after(["a~ac b bc ac"]) == ["a ac", "b", "bc"]

  // The bytes may be a clip's old ones, or be swapped with development's.
  expect after(["a b~new bc", "a~b b~new bc"]) == ["a b", "", "bc"]
  expect after(["a~b b~a bc"]) == ["a b", "", "bc"]
}

test "that goes on to whatever has been written over the clip that joins development" {
  expect after(["a b bc x xy z", "a~b b~x bc xy z"]) == ["a b", "z", "bc xy"]
}

test "a development clip that fails like recordings in test costs their drives" {
  failed = "b bc x~stub xy z~stub zw"
  expect after(["a {failed}", "a~stub {failed}"]) == ["a x z", "b bc", "xy zw"]
}

test "bytes that are new, or that development has had, move no clip there" {
  expect after(["a~new b bc"]) == ["a", "b bc", ""]
  expect after(["a~stub b~stub bc"]) == ["stopped by b"]
  expect after(["a ax~stub y", "a ax~stub y~stub", "a~stub ax~stub y~stub"]) == ["a ax", "", "y"]
}

test "a failed recording like development's stops the update, if it has a relative in test" {
  twin = each("ax~stub", "")
  expect after(["a ax~stub b bc", "a {twin} b bc by~stub"]) == ["stopped by by"]
  expect after(["a ax~stub b bc", "a {twin} b~stub bc"]) == ["stopped by b"]

  // The relative needn't be listed, and nor need either recording be known before.
  expect after(["a ax~stub b bc", "a {twin} by~stub"]) == ["stopped by by"]
  expect after(["a ax~stub b bc by~stub"]) == ["stopped by by"]
}

test "without one it costs only itself, until a relative would be put in test" {
  (first, second) = ("a ax~stub y", "a ax~stub y~stub")
  expect after([first, second]) == ["a ax", "", "y"]
  expect after([first, second, "{second} yz"]) == ["stopped by y"]
  expect after([first, second, "a ax~stub yz"]) == ["a ax", "yz", ""]
}

test "identical failed recordings cost no test drive when the clips are renamed, or leave and return" {
  files = "a ax~stub b bc"
  expect after([files, "", files]) == ["a ax", "b bc", ""]
  expect after([files, "", "{files} by~stub"]) == ["stopped by by"]

  // A name's letters say what a clip is related to, so these are the same clips.
  renamed = "aa=a xa~stub bb=b cb=bc"
  expect after([files, renamed]) == ["aa xa", "bb cb", ""]
  expect after([files, "{renamed} yb~stub"]) == ["stopped by yb"]
}

test "a quarantined clip stays there under a new name, whatever its rows say" {
  name = each("x", "ax", "bx")
  expect after(["a b {name}=ac"]) == ["a", "b", name]
  expect after(["a b", "a b {name}=ac"]) == ["a", "b", name]
  expect after(["a b ac {name}=ac"]) == ["a", "b", "ac {name}"]
}

test "a quarantined clip can't reach the test tree by taking a test clip's name" {
  expect after(["a b=ac bc"]) == ["a", "bc", "b"]

  // Nor can it go back to the name that it had there.
  expect after(["a ab=b bc", "a b bc"]) == ["a", "bc", "b"]
  expect after(["a ab=b b=other bc", "a b bc"]) == ["a", "bc", "b"]
}

test "a copy in quarantine doesn't pull its original there" {
  expect after(["a ab=b b", "a ab=b b"]) == ["a", "b", "ab"]
  expect after(["a b ac=a", "x=a b"]) == ["x", "b", ""]
}

test "a new file follows a new clip with its bytes to quarantine, however that one got there" {
  copy_of = each("=", "~")
  name = each("y", "ay", "by")
  expect after(["a b bc ac ab{copy_of}v {name}{copy_of}v"]) == ["a", "b bc", "ac ab {name}"]

  // Its copies connect the sides between them too.
  expect after(["a b bc ac ab=v ay=v by=v"]) == ["a", "b bc", "ac ab ay by"]

  // Only another new clip ties the first to development.
  expect after(["a b bc ac ax xb{copy_of}v y{copy_of}v"]) == ["a ax", "b bc", "ac xb y"]

  // Only its copies tie it to test.
  expect after(["a b bc ac ax=v by=v bz=v"]) == ["a", "b bc", "ac ax by bz"]
}

test "a clip that's renamed or copied in the update that withdraws it doesn't return to test" {
  // The file "ac" shows that "a" was also on a street of "bc".
  expect after(["a ac=a b y=bc"]) == ["a", "b", "ac y"]
  expect after(["a ac=a b bc by=bc"]) == ["a", "b", "bc ac by"]
  expect after(["a ac=a b c=bc"]) == ["a c", "b", "ac"]
}
