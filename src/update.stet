// The steps of an update, in the order that keeps a stop or a crash from losing any record.
import io
import ./ledger { Ledger }
import ./leftovers
import ./links { obscure_links }
import ./listing { Listing }
import ./options { UpdateOptions }
import ./playback { Plays }
import ./recordings { list_clips }
import ./report
import ./rules {
  follows_overwrites, holds_frozen_bytes, is_update, keeps_versions, records_copies, records_played,
  remembers_development,
}
import ./same_bytes/copies { Stray, digests_of }
import ./same_bytes/overwrites
import ./split { is_leak_free }
import ./stops
import ./store
import ./survey { Survey, Surveys }
import ./trees

pub fn run(path: Path, recordings: Path, options: UpdateOptions) {
  claim before store.save(_, now) { is_leak_free(now.clips, now.places) }

  claim before store.save(_, now) {
    last store.load returned was and remembers_development(was, now)
  }

  claim before store.save(_, now) { last store.load returned was and keeps_versions(was, now) }

  claim if succeeds and not options.dry_run {
    last store.save(_, saved) returned _
      and last list_clips returned listed
      and holds_frozen_bytes(listed, saved)
  }

  // The clips that developers can play are recorded first, by themselves. What's saved after that
  // adds the other links that were found, and then the listing. An update that stops for the files
  // in development adds just their clips' moves.
  claim before store.save(_, now) {
    last store.load returned loaded
      and last list_clips returned listed
      and last Survey.of returned current
      and last Survey.of_unused returned unused
      and last played_clips returned played
      and (records_played(loaded, listed, played, now)
        or (last save_played returned (recorded, _)
          and (identical(recorded, loaded) or records_played(loaded, listed, played, recorded))
          and ((last copies.read(_, files) returned found
              and files == unused.strays + current.strays
              and records_copies(recorded, listed, digests_of(found), now))
            or (last Survey.places(asked, _, _, _) returned current_places
              and identical(asked, current)
              and last leftovers.places(asked_first, _, _, _) returned unused_places
              and identical(asked_first, unused)
              and is_update(
                recorded.observing(unused_places).observing(current_places),
                options,
                listed,
                now,
              )))))
  }

  // The harm to rule out: losing what developers could play, because the update then stops.
  claim before place_or_stop(_, recorded, _, _, _) {
    last store.load returned loaded
      and last list_clips returned listed
      and last played_clips returned played
      and (every name in played { recorded.places.get(name) == :development })
      and follows_overwrites(loaded, listed, recorded)
      and (options.dry_run
        or identical(recorded, loaded)
        or (last store.save(_, saved) returned _ and identical(saved, recorded)))
  }

  claim before trees.remove_links(_, links) {
    last played_clips(_, _, _, plays) returned _
      and last store.save(_, saved) returned _
      and every link in links {
        plays.get(link.location()) is some(clips)
          and every clip in clips { saved.places.get(clip) == :development }
      }
  }

  claim if succeeds { copies.read never called }

  claim if succeeds and not options.dry_run {
    last store.save(_, saved) returned _ and io.printed() == report.text(saved).bytes
  }

  // The trees are only left alone if they already show the saved ledger.
  claim if succeeds and not options.dry_run {
    last store.save(_, saved) returned _
      and ((last trees.publish(_, shown, _) returned _ and identical(shown, saved))
        or (last Survey.of returned current
          and last io.real_path returned real
          and current.shows(saved, real)))
  }

  claim if options.dry_run {
    store.save never called
      and trees.publish never called
      and trees.remove_links never called
      and trees.remove_unused never called
  }

  sets = io.Folder.open_to_edit(path)
  _lock = sets.lock()
  loop {
    ledger = try_once(sets, recordings, options) else continue
    io.write_stdout(report.text(ledger))
    return
  }
}

// What's in the sets, and which clips the links in development play. `root` is the absolute path of
// the recordings.
data Findings { surveys: Surveys, plays: Plays, root: Text }

// Returns none if someone has edited the trees meanwhile, so that it has to be done again.
fn try_once(sets: io.Folder, recordings: Path, options: UpdateOptions) -> Ledger? {
  loaded = store.load(sets)
  unknown = trees.unknown_versions(sets, loaded)
  if not unknown.is_empty() { fail stops.for_unknown_versions(unknown) }

  listing = list_clips(recordings, loaded.fingerprints)
  found = look_in(sets, loaded, listing, io.real_path(recordings))
  played = played_clips(loaded, listing, found.root, found.plays)
  (recorded, moved) = save_played(sets, loaded, listing, played, options.dry_run)
  ledger = place_or_stop(sets, recorded, listing, found, options) catch e {
    stops.name_played(moved, options.dry_run)
    fail e
  }

  if options.dry_run { return ledger }

  // The ledger goes first, so that no crash can lose the record of a clip that was shown.
  store.save(sets, ledger)
  if write_trees(sets, ledger, found) { ledger } else { none }
}

fn look_in(sets: io.Folder, ledger: Ledger, listing: Listing, take root: Text) -> Findings {
  surveys = Surveys.of(sets, ledger)
  plays = surveys.follow_development(sets, root, ledger, listing.clips)
  Findings { surveys, plays, root }
}

// The clips that these links lead to, and any that developers can play through an unlisted file.
fn played_clips(ledger: Ledger, listing: Listing, root: Str, plays: Plays) -> Set<Text> {
  claim if succeeds {
    every _, clips in plays {
      every clip in clips { result.has(clip) }
    }
  }

  linked = playback.clips_of(plays)
  files = playback.unlisted_files(root, ledger, listing.clips, linked)
  linked.union(overwrites.written_over(ledger.clips, ledger.places, listing, files))
}

// A clip that developers can play is saved as theirs at once, so that nothing that stops the update
// can lose that. Also returns the clips that have moved.
fn save_played(
  sets: io.Folder,
  take loaded: Ledger,
  listing: Listing,
  played: Set<Text>,
  is_dry_run: Bool,
) -> (Ledger, List<Text>) {
  var ledger = loaded
  moved = ledger.record_played(listing, played)
  if not moved.is_empty() and not is_dry_run { store.save(sets, ledger) }
  (ledger, moved)
}

// Returns the ledger that the trees, the listing and the options call for, or stops the update.
fn place_or_stop(
  sets: io.Folder,
  take recorded: Ledger,
  take listing: Listing,
  found: Findings,
  options: UpdateOptions,
) -> Ledger {
  var ledger = recorded
  Findings { surveys, plays, root } = found
  if surveys.first_foreign() is some(name) {
    save_copies(sets, ledger, listing, surveys.strays(), options.dry_run)
    fail trees.in_the_way(name)
  }

  unused_places =
    leftovers.places(surveys.unused, root, plays, name => is_clip(ledger, listing, name))
  current_places = surveys.current.places(root, plays, name => is_clip(ledger, listing, name))
  ledger = ledger.observing(unused_places).observing(current_places)
  ledger.goals = options.applied_to(ledger.goals)
  ledger.update(listing) catch e { fail stops.for_twins(e.twins) }
  ledger
}

fn is_clip(ledger: Ledger, listing: Listing, name: Str) -> Bool {
  listing.clips.has(name) or ledger.clips.has(name)
}

// A clip's copy in development counts as a move. That's saved before anyone is told to take it out.
fn save_copies(
  sets: io.Folder,
  take loaded: Ledger,
  listing: Listing,
  files: [Stray],
  is_dry_run: Bool,
) {
  claim if succeeds {
    last copies.read returned found
      and (store.save returned _ or every name: Text {
        not copies.is_moved(loaded.clips, loaded.places, listing, digests_of(found), name)
      })
  }

  found = copies.read(sets, files)
  var ledger = loaded
  has_moved = ledger.record_copies(listing, digests_of(found))
  if has_moved and not is_dry_run { store.save(sets, ledger) }
  stops.name_copies(found, ledger, listing)
  if has_moved and is_dry_run { fail stops.for_unsaved_copies() }
}

// Makes the trees show the saved ledger. Returns false if the old ones have been edited meanwhile.
fn write_trees(sets: io.Folder, ledger: Ledger, found: Findings) -> Bool {
  Findings { surveys, plays, root } = found
  if not leftovers.remove(sets, ledger, root) { return false }
  if surveys.current.differences(ledger, root).is_empty() { return true }
  trees.remove_links(sets, obscure_links(surveys.current.links, plays))
  trees.publish(sets, ledger, root)
  leftovers.remove(sets, ledger, root)
}
