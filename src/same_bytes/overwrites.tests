import ./histories { after }

test "a clip that's written over a development clip joins it, and withdraws its relatives" {
  expect after(["a=b b bc"]) == ["a b", "", "bc"]
  expect after(["a~b bc"]) == ["a", "", "bc"]
  expect after(["b bc", "a~b bc"]) == ["a", "", "bc"]
  expect after(["a~ac b bc ac"]) == ["a ac", "b", "bc"]

  // The bytes may be a clip's old ones, or be swapped with development's.
  expect after(["a b~new bc", "a~b b~new bc"]) == ["a b", "", "bc"]
  expect after(["a~b b~a bc"]) == ["a b", "", "bc"]
}

test "an overwriting is followed on to whatever has been written over the clip that joins development" {
  expect after(["a b bc x xy z", "a~b b~x bc xy z"]) == ["a b", "z", "bc xy"]
}

test "a development clip that fails like recordings in test costs their drives" {
  failed = "b bc x~stub xy z~stub zw"
  expect after(["a {failed}", "a~stub {failed}"]) == ["a x z", "b bc", "xy zw"]
}

test "bytes that are new, or that development has had, move no clip there" {
  expect after(["a~new b bc"]) == ["a", "b bc", ""]
  expect after(["a~stub b~stub bc"]) == ["stopped by b"]
  expect after(["a ax~stub y", "a ax~stub y~stub", "a~stub ax~stub y~stub"]) == ["a ax", "", "y"]
}
