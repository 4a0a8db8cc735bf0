import system { FakeDisk }
import ./changes { changed_clips }
import ./fingerprints { Fingerprint }
import ./goals { Goals }
import ./listing { Listing }
import ./manifest
import ./samples { lettered_files }
import ./scenes/manifests { header }
import ./stamps { Stamp }
import ./versions { Version }

type Part = clips | places | fingerprints

fn rename_key<V: Copy>(edit part: Map<Text, V>, from: Text, to: Text?) {
  value = part.swap_remove(from) else panic("every part has the clip")
  if to is some(name) { part[name] = value }
}

test "a ledger loads as it was saved, but not once a clip's name is lost or changed in one part" (
  goals: Goals,
  part: Part,
  new_name: Text?,
) with Fs, Disk, FileInfo, FileControl = FakeDisk.new() {
  sets = io.Folder.open_or_create("sets")
  var ledger = Ledger(goals)
  ledger.update(lettered_files("a gone"))
  ledger.update(lettered_files("a b"))
  save(sets, ledger)
  expect load(sets) == ledger

  name = each("a", "b")
  if new_name == name { return }
  match part {
    :clips => rename_key(edit ledger.clips, name, new_name)
    :places => rename_key(edit ledger.places, name, new_name)
    :fingerprints => rename_key(edit ledger.fingerprints, name, new_name)
  }

  save(sets, ledger)
  expect load(sets) fails _
}

fn frozen_as(names: [Str]) -> Ledger {
  var ledger = Ledger(Goals { test: 100 })
  ledger.update(lettered_files("a empty"))
  ledger.fingerprints["empty"] = Fingerprint { stamp: Stamp {}, sha256: none }
  for name in names { _ = ledger.freeze(name) }
  ledger
}

test "versions load as they were saved, oldest first"
    with Fs, Disk, FileInfo, FileControl = FakeDisk.new() {
  sets = io.Folder.open_or_create("sets")
  ledger = frozen_as(["v9", "10", "V9", "2"])
  save(sets, ledger)
  expect load(sets) == ledger and load(sets).versions.keys() == ["v9", "10", "V9", "2"]
}

test "a ledger is refused if a version has a bad name, or one of its clips has"
    with Fs, Disk, FileInfo, FileControl = FakeDisk.new() {
  sets = io.Folder.open_or_create("sets")
  (name, clip) = each(("../test", "a"), ("v1", "../z"), ("v1", "z\n"))
  var ledger = frozen_as([])
  ledger.versions[name] = Version { digests: Map.of_pairs([(copy clip, none)]) }
  save(sets, ledger)
  expect load(sets) fails _
}

test "a ledger loads once a frozen clip has been forgotten"
    with Fs, Disk, FileInfo, FileControl = FakeDisk.new() {
  sets = io.Folder.open_or_create("sets")
  var ledger = frozen_as(["v1"])
  ledger.update(lettered_files("empty"))
  ledger.forget(Set.of(["a"]))
  save(sets, ledger)
  expect load(sets) == ledger
}

// Characters that fold, combine, change places or vanish when a name is made into a key.
const tricky =
  "iIıİíịßẞςΐᾳǰﬁ\u{307}\u{301}\u{308}\u{323}\u{345}\u{1100}\u{1161}\u{200b}\u{34f}\u{a0} ."

type Letter = tricky(u8) | dot_above | other(Char)

fn spelled(letters: [Letter]) -> Text {
  choices = tricky.char_list()
  var name = ""
  for letter in letters {
    name.push_char(match letter {
      :tricky(number) => choices[Int(number) % choices.size]
      :dot_above => '\u{307}'
      :other(character) => character
    })
  }

  name
}

test "however its names are spelled, a manifest matches the ledger that was saved from it" (
  names: List<List<Letter>>,
) with Fs, Disk, FileInfo, FileControl = FakeDisk.new() {
  sets = io.Folder.open_or_create("sets")
  for letters in names {
    cell = "\"{spelled(letters).replace("\"", "\"\"")}\""
    rows = manifest.parse("{header}a,{cell},{cell},0,9,{cell},2027-01-04,no,no,no\n") catch e {
      // No update accepts a name that's blank or has a control character.
      expect e is manifest.Invalid(_)
      continue
    }

    var ledger = Ledger(Goals {})
    ledger.update(Listing(rows, Map.of_pairs([
      ("a", Fingerprint { stamp: Stamp {}, sha256: none }),
    ])))
    save(sets, ledger)
    expect changed_clips(load(sets).clips, rows).is_empty()
  }
}
