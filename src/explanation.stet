// Says where a clip is, and what ties it to each side.
import ./ledger { Ledger }
import ./split { Place }
import ./traces { Footprint, Trace }

// Returns none if there has never been such a clip, or it has been forgotten.
pub fn explain(ledger: Ledger, name: Str) -> Text? {
  clip = try ledger.clips.get(name)
  place = try ledger.places.get(name)
  var text = "{name}{absence(clip.is_listed)}: {place.name}\n"
  var own = Footprint()
  own.add(clip.traces)
  for side in [Place.development, Place.test] {
    for other_name, other in ledger.clips {
      if other_name == name or ledger.places.get(other_name) != side { continue }
      tie = other.traces.first_where(trace => own.touches([trace])) else continue
      text.add("  related to {side.name}/{other_name}{absence(other.is_listed)}: {describe(tie)}\n")
    }
  }

  text
}

fn absence(is_listed: Bool) -> Str {
  if is_listed { "" } else { " (no longer listed)" }
}

fn describe(tie: Trace) -> Text {
  match tie {
    :drive(drive) => "drive {drive}"
    :frames(source, span) => "overlaps its frames {span.first} to {span.last} of {source}"
    :visit(street, day) => "{street} on {day}"
    :contents(_) => "the same bytes"
  }
}
