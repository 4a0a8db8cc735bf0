import ./goals { Goals }
import ./links { Link, unlisted_targets }
import ./samples { lettered_files }

// These end alike, so that one target can be read in several ways.
const clips: List<Text> = ["a", "x/a", "x/x/a", "x/b"]

fn ledger_without(unlisted: Str) -> Ledger {
  var ledger = Ledger(Goals { test: 100 })
  ledger.update(lettered_files(clips.join(" ")))
  ledger.update(lettered_files(clips.filter(clip => clip != unlisted).join(" ")))
  ledger
}

fn links_of(ledger: Ledger, root: Str) -> List<Link> {
  ledger.members(:test).map(clip => {
    Link { site: :current, tree: :main(:test), path: clip, target: "{root}/{clip}" }
  })
}

test "trees that are right never keep a clip from being forgotten" {
  name = each(clips)
  ledger = ledger_without(name)
  linked = unlisted_targets(ledger, links_of(ledger, each("/data", "/data/x")))
  expect find(ledger, linked, Set(), [name]).is_empty()
}

test "a link to a clip does, wherever the link and the recordings have been moved" {
  name = each(clips)
  ledger = ledger_without(name)
  path = each(clips + ["b", "y/a", "renamed"])
  target = "{each("/data", "/data/x", "/other")}/{name}"

  // This is just what a listed clip's own link would be.
  if path != name and target == "/data/{path}" { return }

  links =
    links_of(ledger, "/data") + [Link { site: :current, tree: :main(:development), path, target }]
  expect find(ledger, unlisted_targets(ledger, links), Set(), [name]).get(name) == :linked
}
