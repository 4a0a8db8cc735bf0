import ./histories { after }

test "a quarantined clip stays there under a new name, whatever its rows say" {
  name = each("x", "ax", "bx")
  expect after(["a b {name}=ac"]) == ["a", "b", name]
  expect after(["a b", "a b {name}=ac"]) == ["a", "b", name]
  expect after(["a b ac {name}=ac"]) == ["a", "b", "ac {name}"]
}

test "a quarantined clip can't reach the test tree by taking a test clip's name" {
  expect after(["a b=ac bc"]) == ["a", "bc", "b"]

  // Nor can it go back to the name that it had there.
  expect after(["a ab=b bc", "a b bc"]) == ["a", "bc", "b"]
  expect after(["a ab=b b=other bc", "a b bc"]) == ["a", "bc", "b"]
}

test "a clip isn't pulled into quarantine by a later file with its bytes" {
  expect after(["a ab=b b", "a ab=b b"]) == ["a", "b", "ab"]
  expect after(["a b ac=a", "x=a b"]) == ["x", "b", ""]
}

test "a new file follows a new clip with its bytes to quarantine, however that one got there" {
  copy_of = each("=", "~")
  name = each("y", "ay", "by")
  expect after(["a b bc ac ab{copy_of}v {name}{copy_of}v"]) == ["a", "b bc", "ac ab {name}"]

  // The files with its bytes connect the sides between them too.
  expect after(["a b bc ac ab=v ay=v by=v"]) == ["a", "b bc", "ac ab ay by"]

  // Only another new clip ties the first to development.
  expect after(["a b bc ac ax xb{copy_of}v y{copy_of}v"]) == ["a ax", "b bc", "ac xb y"]

  // Only the files with its bytes tie it to test.
  expect after(["a b bc ac ax=v by=v bz=v"]) == ["a", "b bc", "ac ax by bz"]
}

test "a clip that's renamed or copied in the update that withdraws it doesn't return to test" {
  // The file "ac" shows that "a" was also on a street of "bc".
  expect after(["a ac=a b y=bc"]) == ["a", "b", "ac y"]
  expect after(["a ac=a b bc by=bc"]) == ["a", "b", "bc ac by"]
  expect after(["a ac=a b c=bc"]) == ["a c", "b", "ac"]
}
