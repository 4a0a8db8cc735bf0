// Keeps the two sides apart. Every clip gets its place here, whatever was proposed for it.
import ./clips { Clips, traces_of }
import ./traces { Footprint, Trace, are_related }

pub type Side = development | test
pub type Place = development | test | quarantine
pub type Places = Map<Text, Place>

// No two related clips are on opposite sides.
pub spec fn is_leak_free(clips: Clips, places: Places) -> Bool {
  every seen, seen_place in places {
    every held_out, held_out_place in places {
      if seen_place == :development and held_out_place == :test {
        not are_related(traces_of(clips, seen), traces_of(clips, held_out))
      }
    }
  }
}

pub spec fn has_relative(clips: Clips, places: Places, name: Str, place: Place) -> Bool {
  any other, other_place in places {
    other_place == place and are_related(traces_of(clips, other), traces_of(clips, name))
  }
}

pub spec fn is_apart_from_test(clips: Clips, places: Places, traces: [Trace]) -> Bool {
  every held_out, place in places {
    place != :test or not are_related(traces, traces_of(clips, held_out))
  }
}

// Every clip stays where it was, except a test clip that has turned out to be related to a
// development clip.
pub spec fn keeps_places(clips: Clips, before: Places, after: Places) -> Bool {
  every name, _ in before { after.get(name) == kept_place(clips, before, name) }
}

spec fn kept_place(clips: Clips, before: Places, name: Str) -> Place? {
  has_leaked = before.get(name) == :test and has_relative(clips, before, name, :development)
  if has_leaked { :quarantine } else { before.get(name) }
}

// A new clip is quarantined only if it's directly related to a clip on each side.
pub spec fn quarantines_only_bridges(clips: Clips, before: Places, after: Places) -> Bool {
  every name, place in after {
    if place == :quarantine and not before.has(name) { is_bridge(clips, after, name) }
  }
}

pub spec fn is_bridge(clips: Clips, places: Places, name: Str) -> Bool {
  has_relative(clips, places, name, :development) and has_relative(clips, places, name, :test)
}

spec fn reaches(clips: Clips, places: Places, place: Place, trace: Trace) -> Bool {
  any name, its_place in places {
    its_place == place and any own in traces_of(clips, name) { own.meets(trace) }
  }
}

// The traces of all the clips in one place.
pub fn footprint_of(clips: Clips, places: Places, place: Place) -> Footprint {
  claim every trace: Trace { result.meets(trace) == reaches(clips, places, place, trace) }

  var footprint = Footprint()
  for name, clip in clips {
    invariant every trace: Trace {
      footprint.meets(trace) == any done, its_place in places {
        its_place == place
          and not _rest.has(done)
          and any own in traces_of(clips, done) { own.meets(trace) }
      }
    }

    if places.get(name) == place { footprint.add(clip.traces) }
  }

  footprint
}

// The test clips that are related to a development clip. An older program may have saved some.
pub fn leaks(clips: Clips, places: Places) -> List<Text> {
  claim every name: Text {
    result.has(name)
      == (places.get(name) == :test and has_relative(clips, places, name, :development))
  }

  development = footprint_of(clips, places, :development)
  clips.keys().filter(name => {
    places.get(name) == :test and clips.get(name) is some(clip) and development.touches(clip.traces)
  })
}

pub type Split {
  pub readonly clips: read Clips,
  pub readonly before: read Places,  // Where earlier runs left the clips.
  pub readonly places: Places,
  development: Footprint,
  test: Footprint,
}
  claim is_leak_free(@clips, @places)
  claim quarantines_only_bridges(@clips, @before, @places)
  claim every trace: Trace {
    @development.meets(trace) == reaches(@clips, @places, :development, trace)
  }
  claim every trace: Trace { @test.meets(trace) == reaches(@clips, @places, :test, trace) }

// Puts the clips back where they were. What's known of them may have grown since, and a test clip
// that's now related to a development clip is quarantined.
pub fn Split.resume(clips: Clips, before: Places) -> Split {
  claim identical(result.clips, clips) and identical(result.before, before)
  claim keeps_places(clips, before, result.places)

  var split = Split { clips, before, places: Places(), development: Footprint(), test: Footprint() }
  for name, place in before {
    invariant every other: Text {
      split.places.get(other)
        == if _rest.has(other) or before.get(other) == :test { none } else { before.get(other) }
    }

    if place != :test { split.put(name, place) }
  }

  for name, place in before {
    invariant every other: Text {
      split.places.get(other)
        == if _rest.has(other) and before.get(other) == :test {
          none
        } else {
          kept_place(clips, before, other)
        }
    }

    if place != :test { continue }
    split.put(name, if split.touches(name, :development) { :quarantine } else { :test })
  }

  split
}

pub data Wish { name: Text, side: Side }

// Places new clips, in order. A clip gets its wish only if it's related to neither side.
pub fn Split.admit(edit self, wishes: [Wish]) {
  claim identical(@clips, old @clips) and identical(@before, old @before)
  claim every name, place in old @places { @places.get(name) == place }
  claim every wish in wishes { @places.has(wish.name) }

  for wish in wishes {
    if @places.has(wish.name) { panic("a clip is admitted only once") }
    place = place_for(@touches(wish.name, :development), @touches(wish.name, :test), wish.side)
    @put(wish.name, place)
  }
}

table place_for(touches_development: Bool, touches_test: Bool, wish: Side) -> Place {
  true  | true  | _            => :quarantine
  true  | false | _            => :development
  false | true  | _            => :test
  false | false | :development => :development
  false | false | :test        => :test
}

// Whether the clip is directly related to one on that side.
pub fn Split.touches(self, name: Str, side: Side) -> Bool {
  claim result
    == has_relative(@clips, @places, name, if side == :test { :test } else { :development })

  clip = @clips.get(name) else panic("only known clips are placed")
  match side {
    :development => @development.touches(clip.traces)
    :test => @test.touches(clip.traces)
  }
}

fn Split.put(edit self, name: Str, place: Place) {
  proved require not @places.has(name)
  proved require if place == :quarantine and not @before.has(name) {
    is_bridge(@clips, @places, name)
  }

  proved require if place == :development { not has_relative(@clips, @places, name, :test) }
  proved require if place == :test { not has_relative(@clips, @places, name, :development) }
  claim identical(@clips, old @clips) and identical(@before, old @before)
  claim @places.get(name) == place
  claim every other: Text {
    other == name or @places.get(other) == (old @places).get(other)
  }

  clip = @clips.get(name) else panic("only known clips are placed")
  @places[name] = place
  match place {
    :development => @development.add(clip.traces)
    :test => @test.add(clip.traces)
    :quarantine => {}
  }
}
