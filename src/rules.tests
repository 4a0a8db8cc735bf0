// Follows recordings through generated histories, and judges the trees by the recordings' bytes
// alone, whatever their names have been.
import json
import ./fingerprints { Fingerprint, Fingerprints }
import ./goals { Goals }
import ./obstacles
import ./samples { Few, Sample, ledger_with_sides }
import ./split { Place }
import ./stamps { Stamp }

type Name = Int where 0 <= it <= 3

type Change =
  | record(Sample)  // New bytes, which may replace old ones.
  | fail_to_record(Sample)
  | correct(drive: Few, street: Few)
  | relist(Sample)  // Even the frames may change.
  | rename(to: Name, street: Few?)
  | duplicate(to: Name, street: Few?)
  | delete
  | forget(then_restore: Name?)  // Its file is deleted, and may come back under any name.
  | move_link(Place)

// Several changes may come before one update.
data Step { name: Name, change: Change, then_update: Bool, favors_test: Bool }

data File { bytes: Int, row: Sample }

// What a recorder leaves when it fails, whatever the drive.
const failed_bytes = 0

type Archive {
  files: Map<Name, File> = Map(),
  recorded: Int = 0,
  moved_links: Places = Map(),
  ledger: Ledger = Ledger(Goals {}),
  shown: Map<Name, (Place, File)> = Map(),  // What the last update put in the trees.
  ever_shown: List<(Place, File)> = [],
  remembered: List<(Name, File)> = [],  // All that has been shown of clips that aren't forgotten.
}

fn Archive.apply(edit self, name: Name, change: Change) {
  if change is :record(row) {
    @recorded += 1
    @files[name] = File { bytes: @recorded, row }
    return
  }

  if change is :forget(then_restore) {
    deleted = @files.swap_remove(name)
    @update()
    if obstacles.find(@ledger, Set(), Set(), ["{name}"]).is_empty() {
      @ledger.forget(Set.of(["{name}"]))
      @remembered.retain(((other, _)) => other != name)
    }

    if deleted is some(file) and then_restore is some(to) { @files[to] = file }
  }

  if change is :fail_to_record(row) { @files[name] = File { bytes: failed_bytes, row } }
  if change is :move_link(place) and @shown.has(name) { @moved_links["{name}"] = place }
  var file = @files.get(name) else return
  match change {
    :record(_) | :fail_to_record(_) | :move_link(_) | :forget(_) => {}
    :relist(row) => @files[name] = File { ..file, row }
    :correct(drive, street) => @files[name] = File {
      ..file,
      row: Sample { ..file.row, drive, street },
    }
    :delete => _ = @files.swap_remove(name)
    :rename(to, street) | :duplicate(to, street) => {
      if change is :rename(_, _) { _ = @files.swap_remove(name) }
      file.row.street = street else file.row.street
      @files[to] = file
    }
  }
}

fn Archive.listing(self) -> Listing {
  var rows = Clips(), fingerprints = Fingerprints()
  for name, file in @files {
    rows["{name}"] = file.row.clip()
    fingerprints["{name}"] = Fingerprint { stamp: Stamp {}, sha256: "{file.bytes}" }
  }

  Listing(rows, fingerprints)
}

// The files that would stop an update. These tests take them out of the manifest, as it advises.
fn doubts_of(ledger: Ledger, listing: Listing) -> List<Text> {
  var trial = copy ledger
  trial.update(listing) catch e { return e.twins.keys() }
  []
}

// A recording that has been written over a development clip is developers', with all the rows that
// it has been shown with, unless a development clip has had those bytes before.
fn Archive.expose_overwriters(edit self) {
  for name, file in @files {
    if @ledger.places.get("{name}") != :development { continue }
    holders = @remembered.filter(((_, earlier)) => earlier.bytes == file.bytes)
    if holders.any(((holder, _)) => @ledger.places.get("{holder}") == :development) { continue }
    for (_, earlier) in holders { @ever_shown.push((:development, earlier)) }
  }
}

fn Archive.update(edit self) {
  @expose_overwriters()
  for name, (place, file) in @shown {
    if @moved_links.get("{name}") is some(to) and (to == :development or place == :test) {
      @ever_shown.push((to, file))
    }
  }

  played = @moved_links.keys().filter(name => @moved_links.get(name) == :development)
  _ = @ledger.record_played(@listing(), Set.of(played))
  @ledger = @ledger.observing(replace(edit @moved_links, Map()))
  while doubts_of(@ledger, @listing()) is [file, ..] {
    @files.retain((name, _) => "{name}" != file)
  }

  known = Set.of(@ledger.places.keys())
  @ledger.update(@listing())

  before = replace(edit @shown, Map())
  for name, file in @files {
    place = Place.all.first_where(tree => @ledger.members(tree).has("{name}"))
      else panic("a clip is in no tree")
    @shown[name] = (place, file)
    @remembered.push((name, file))
    if place == :test and @has_shown(:quarantine, file.bytes) {
      expect before.get(name) is some((:test, earlier)) and earlier.bytes == file.bytes
    }
  }

  @ever_shown.append(@shown.values())
  for name, (place, file) in @shown {
    if place != :test { continue }
    expect not @is_spoiled(file)
    expect known.has("{name}") or not @has_shown(:quarantine, file.bytes)
  }

  // Running again, from what was saved, changes nothing.
  var again = json.decode_saved<Ledger>(json.encode(@ledger))
  again.update(@listing())
  expect again == @ledger
}

fn Archive.has_shown(self, place: Place, bytes: Int) -> Bool {
  @ever_shown.any(((its_place, file)) => its_place == place and file.bytes == bytes)
}

// Whether developers have had these bytes or a relative's, by what was said then or is said now.
fn Archive.is_spoiled(self, held_out: File) -> Bool {
  @has_shown(:development, held_out.bytes)
    or @ever_shown.any(
      ((place, file)) => place == :development and file.row.is_related_to(held_out.row)
    )
    or @files.any(
      (_, file) => @has_shown(:development, file.bytes) and file.row.is_related_to(held_out.row)
    )
}

fn unrelated(number: Few) -> Sample {
  Sample {
    drive: number,
    is_rear_camera: false,
    first: number,
    extra_frames: 0,
    street: number,
    spelling: :plain,
    is_next_day: false,
    condition: none,
  }
}

test "no renaming, copying, correcting, moving or forgetting gets a spoiled recording into the test tree" (
  is_one_drive: Bool,
  steps: List<Step>,
) {
  // Start with a clip in development and two in test.
  var archive = Archive {}
  for name in 0..3 {
    drive = if is_one_drive and name == 2 { 1 } else { name }
    archive.apply(name, :record(Sample { ..unrelated(name), drive }))
    archive.ledger.goals.test = if name == 0 { 0 } else { 100 }
    archive.update()
  }

  for step in steps {
    archive.apply(step.name, step.change)
    archive.ledger.goals.test = if step.favors_test { 100 } else { 0 }
    if step.then_update { archive.update() }
  }

  archive.update()
}

data Arrival { row: Sample, has_failed: Bool, favors_test: Bool }

type Reshuffle = rename(every_nth: Few) | leave_and_return

fn listing_of(files: [(Text, File)]) -> Listing {
  Listing(
    Map.of(files, ((name, file)) => (copy name, file.row.clip())),
    Map.of(
      files,
      ((name, file)) => (copy name, Fingerprint { stamp: Stamp {}, sha256: "{file.bytes}" }),
    ),
  )
}

fn places_of_good_files(ledger: Ledger, files: [(Text, File)]) -> List<Place?> {
  files
    .filter(((_, file)) => file.bytes != failed_bytes)
    .map(((name, _)) => ledger.places.get(name))
}

test "while no row changes, no renaming or absence moves a good recording" (
  arrivals: List<Arrival>,
  reshuffles: List<Reshuffle>,
) {
  var ledger = Ledger(Goals {}), files = List<(Text, File)>()
  for index, arrival in arrivals {
    bytes = if arrival.has_failed { failed_bytes } else { index + 1 }
    files.push(("{index}", File { bytes, row: arrival.row }))
    ledger.goals.test = if arrival.favors_test { 100 } else { 0 }
    while doubts_of(ledger, listing_of(files)) is [doubtful, ..] {
      expect files.any(((name, file)) => name == doubtful and file.bytes == failed_bytes)
      files.retain(((name, _)) => name != doubtful)
    }

    ledger.update(listing_of(files))
  }

  before = places_of_good_files(ledger, files)
  for reshuffle in reshuffles {
    match reshuffle {
      :rename(every_nth) => for index in 0..files.size by every_nth + 1 { files[index].0.add("'") }
      :leave_and_return => ledger.update(listing_of([]))
    }

    ledger.update(listing_of(files))
    expect places_of_good_files(ledger, files) == before
  }
}

test "a new clip that connects the sides takes its followers to quarantine, and costs no old clip" (
  bridge: Sample,
  followers: List<Sample>,
  others: List<Sample>,
  goals: Goals,
  is_bridge_last: Bool,
) {
  var files = List.filled_by(2, at => ("old {at}", File { bytes: at + 1, row: unrelated(at) }))
  var ledger = ledger_with_sides(listing_of(files[..1]), listing_of(files))
  var same = followers.map(row => File { bytes: 3, row })
  row = Sample { ..bridge, drive: 1, street: 0, is_next_day: false }
  same.insert(if is_bridge_last { same.size } else { 0 }, File { bytes: 3, row })
  for index, other in others {
    files.push(("other {index}", File { bytes: index + 4, row: other }))
  }

  // The other clips go where they would if the followers came one update later.
  ledger.goals = goals
  var later = copy ledger
  later.update(listing_of(files + [("bridge", File { bytes: 3, row })]))

  for index, file in same { files.push(("same {index}", file)) }
  ledger.update(listing_of(files))
  expect ledger.places.get("old 0") == :development and ledger.places.get("old 1") == :test
  for (name, file) in files {
    expect ledger.places.get(name)
      == if file.bytes == 3 { Place.quarantine } else { later.places.get(name) }
  }
}
