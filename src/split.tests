import ./samples { a_and_b_apart, lettered }

test "a new clip follows its relatives, whatever its wish" {
  clips = lettered("a b ax by ab")
  side = each(Side.all)
  var split = Split.resume(clips, a_and_b_apart())
  split.admit(["ax", "by", "ab"].map(name => Wish { name, side }))
  expect split.places.get("ax") == :development
  expect split.places.get("by") == :test
  expect split.places.get("ab") == :quarantine
}

test "a quarantined clip binds no other" {
  clips = lettered("a b abx x")
  var split = Split.resume(clips, a_and_b_apart())
  split.admit([Wish { name: "abx", side: :test }, Wish { name: "x", side: :test }])
  expect split.places.get("x") == :test
}

test "a test clip that turns out to be related to a development clip is quarantined" {
  var clips = lettered("a b")
  expect Split.resume(clips, a_and_b_apart()).places == a_and_b_apart()

  if edit clips.get("a") is some(clip) { clip.traces.push(:drive("b")) }
  expect Split.resume(clips, a_and_b_apart()).places
    == Map.of_pairs([("a", Place.development), ("b", Place.quarantine)])
}
