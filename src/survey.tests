import ./split { Place }

// These lie inside one another, so that one target can be read in several ways.
table Root | path: Str {
  top      | "/data"
  middle   | "/data/x"
  bottom   | "/data/x/x"
  beside   | "/other"
}

const nested: List<Text> = ["a", "x/a", "x/x/a", "x/b"]

test "wherever the recordings and a link have been moved, each link counts for its own clip" {
  (old_root, new_root) = (each(Root.all), each(Root.all))
  var links = nested.map(clip => {
    Link { site: :current, tree: :main(:test), path: clip, target: "{old_root.path}/{clip}" }
  })

  moved = each(0..nested.size)
  links[moved].tree = :main(:development)
  links[moved].path = each(nested + ["b", "y/a", "renamed"])

  places = Survey { links }.places(new_root.path, Map(), name => nested.has(name))
  for index, clip in nested {
    expect places.get(clip) == if index == moved { Place.development } else { Place.test }
  }
}

test "recordings that haven't moved aren't taken to have, however few links are in their places" {
  link = Link { site: :current, tree: :main(:development), path: "a", target: "/data/x/a" }
  expect Survey { links: [link] }.places("/data", Map(), name => nested.has(name)).keys() == ["x/a"]
}
