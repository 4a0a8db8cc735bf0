import ./histories { after }

test "a renamed clip stays on its side" { expect after(["x=a y=b bc ac"]) == ["x", "bc y", "ac"] }

test "a correction reaches a development clip under its new name" {
  expect after(["c=a b bc"]) == ["c", "b", "bc"]

  // The clip is away for a run, takes the name of a quarantined clip, or is copied first.
  expect after(["b bc", "c=a b bc"]) == ["c", "b", "bc"]
  expect after(["ac=a b bc"]) == ["", "b", "bc ac"]
  expect after(["a c=a b bc", "c=a b bc"]) == ["c", "b", "bc"]
}

test "that correction still binds once the new name is gone" {
  expect after(["ac=a", "cx"]) == ["cx", "", ""]
}

test "a failed recording like development's stops the update, if it has a relative in test" {
  twin = each("ax~stub", "")
  expect after(["a ax~stub b bc", "a {twin} b bc by~stub"]) == ["stopped by by"]
  expect after(["a ax~stub b bc", "a {twin} b~stub bc"]) == ["stopped by b"]

  // The relative needn't be listed, and nor need either recording be known before.
  expect after(["a ax~stub b bc", "a {twin} by~stub"]) == ["stopped by by"]
  expect after(["a ax~stub b bc by~stub"]) == ["stopped by by"]
}

test "without a relative in test it costs only itself, until a relative would be put in test" {
  (first, second) = ("a ax~stub y", "a ax~stub y~stub")
  expect after([first, second]) == ["a ax", "", "y"]
  expect after([first, second, "{second} yz"]) == ["stopped by y"]
  expect after([first, second, "a ax~stub yz"]) == ["a ax", "yz", ""]
}

test "identical failed recordings cost no test drive when the clips are renamed, or leave and return" {
  files = "a ax~stub b bc"
  expect after([files, "", files]) == ["a ax", "b bc", ""]
  expect after([files, "", "{files} by~stub"]) == ["stopped by by"]

  // A name's letters say what a clip is related to, so these are the same clips.
  renamed = "aa=a xa~stub bb=b cb=bc"
  expect after([files, renamed]) == ["aa xa", "bb cb", ""]
  expect after([files, "{renamed} yb~stub"]) == ["stopped by yb"]
}
