// Decides which clips can be forgotten. The record of development and of quarantine is what keeps
// their clips out of test, so only an unlisted test clip can be.
import ./ledger { Ledger }
import ./same_bytes/holders { has_had }
import ./split { is_leak_free }

pub table Obstacle | reason: Str {
  unknown          | "there's no such clip"
  listed           | "the last update listed it"
  seen             | "it has been in development, so it and its relatives must stay out of test"
  quarantined      | "it's in quarantine, so it and its copies must stay out of test"
  leak             | "the ledger has a test clip that's related to development: run update first"
  linked           | "a link in the trees may lead to it: run update first"
  copied           | "there's a copy of it in development: run update first"
}

// Why each of these clips can't be forgotten. Those that can are left out. `linked` are the clips
// that a link may lead to, and `copies` are the digests of the files in development.
pub fn find(
  ledger: Ledger,
  linked: Set<Text>,
  copies: Set<Text>,
  names: [Text],
) -> Map<Text, Obstacle> {
  claim every name: Text {
    result.has(name) == (names.has(name) and not is_forgettable(ledger, linked, copies, name))
  }

  // An older program may have saved a leak. Only an update can withdraw the clip.
  has_leak = not split.leaks(ledger.clips, ledger.places).is_empty()
  var found = Map<Text, Obstacle>()
  for name in names {
    if obstacle_in(ledger, linked, copies, name) is some(obstacle) {
      found[name] = obstacle
    } else if has_leak {
      found[name] = :leak
    }
  }

  found
}

pub spec fn is_forgettable(
  ledger: Ledger,
  linked: Set<Text>,
  copies: Set<Text>,
  name: Text,
) -> Bool {
  ledger.places.get(name) == :test
    and ledger.clips.get(name)?.is_listed == false
    and not linked.has(name)
    and (every digest in copies { not has_had(ledger.clips, name, digest) })
    and is_leak_free(ledger.clips, ledger.places)
}

fn obstacle_in(ledger: Ledger, linked: Set<Text>, copies: Set<Text>, name: Str) -> Obstacle? {
  clip = ledger.clips.get(name) else return :unknown
  if clip.is_listed { return :listed }
  place = ledger.places.get(name) else panic("every known clip has a place")
  if place == :development { return :seen }
  if place == :quarantine { return :quarantined }

  // Either may show that the clip has left test, and an update needs its record to tell. Even a
  // link that a crash left in test would stop every update, once it led to no known clip.
  if linked.has(name) { return :linked }
  if clip.traces.any(trace => trace is :contents(digest) and copies.has(digest)) { return :copied }
  none
}
