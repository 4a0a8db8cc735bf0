// Decides which clips can be forgotten. The record of development and of quarantine is what keeps
// their clips out of test, so only an unlisted test clip can be.
import ./ledger { Ledger }
import ./split

pub table Obstacle | reason: Str {
  unknown          | "there's no such clip"
  listed           | "the last update listed it"
  seen             | "it has been in development, so it and its relatives must stay out of test"
  quarantined      | "it's in quarantine, so it and its copies must stay out of test"
  leak             | "the ledger has a test clip that's related to development: run update first"
}

// Why each of these clips can't be forgotten. Those that can are left out.
pub fn find(ledger: Ledger, names: [Text]) -> Map<Text, Obstacle> {
  // An earlier version may have saved a leak. Only an update can withdraw the clip.
  has_leak = not split.leaks(ledger.clips, ledger.places).is_empty()
  var found = Map<Text, Obstacle>()
  for name in names {
    if obstacle_in(ledger, name) is some(obstacle) {
      found[name] = obstacle
    } else if has_leak {
      found[name] = :leak
    }
  }

  found
}

fn obstacle_in(ledger: Ledger, name: Str) -> Obstacle? {
  clip = ledger.clips.get(name) else return :unknown
  if clip.is_listed { return :listed }
  match ledger.places.get(name) else panic("every known clip has a place") {
    :development => :seen
    :quarantine => :quarantined
    :test => none
  }
}
