import system { FakeDisk }
import ./goals { Goals }
import ./samples { lettered_files }

type Part = clips | places | fingerprints

fn rename_key<V: Copy>(edit part: Map<Text, V>, from: Text, to: Text?) {
  value = part.swap_remove(from) else panic("every part has the clip")
  if to is some(name) { part[name] = value }
}

test "a ledger loads as it was saved, but not once a clip's name is lost or changed in one part" (
  goals: Goals,
  part: Part,
  new_name: Text?,
) with Fs, Disk, FileInfo, FileControl = FakeDisk.new() {
  sets = io.Folder.open_or_create("sets")
  var ledger = Ledger(goals)
  ledger.update(lettered_files("a gone"))
  ledger.update(lettered_files("a b"))
  save(sets, ledger)
  expect load(sets) == ledger

  name = each("a", "b")
  if new_name == name { return }
  match part {
    :clips => rename_key(edit ledger.clips, name, new_name)
    :places => rename_key(edit ledger.places, name, new_name)
    :fingerprints => rename_key(edit ledger.fingerprints, name, new_name)
  }

  save(sets, ledger)
  expect load(sets) fails _
}
