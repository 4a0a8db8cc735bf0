// What makes two clips related.
import time
import unicode
import ./spans { Span, SpanSet }

// One fact about where a clip came from.
pub type Trace =
  | drive(Text)
  | frames(source: Text, span: Span)
  | visit(street: Text, day: time.Date)
  | contents(sha256: Text)  // Files with the same bytes have the same frames.

// How a trace spells a name, so that "Elm  Street" and "elm street" don't pass for two streets.
// Turkish pairs its dotted and dotless i with other capitals, so all four count as one letter.
// Saved keys are respelled whenever they're loaded, so a key has to be its own key.
pub fn name_key(name: Str) -> Text {
  visible = unicode.split_where(name, unicode.is_default_ignorable).join("")
  folded = drop_dots_after_i(unicode.name_key(visible).replace("ı", "i"))
  unicode.words(unicode.nfc(folded)).join(" ")
}

fn drop_dots_after_i(take name: Text) -> Text {
  if not name.contains("i\u{307}") { return name }
  var kept = ""
  for character in name.chars {
    if character != '\u{307}' or not kept.ends_with("i") { kept.push_char(character) }
  }

  kept
}

// Takes the punctuation, spaces and accents out of a street's `name_key`, unless that's all it has.
fn street_key(street: Str) -> Text {
  var key = ""
  for character in unicode.nfd(street).chars {
    if not is_left_out_of_street(character) { key.push_char(character) }
  }

  if key.is_empty() { street } else { key }
}

fn is_left_out_of_street(character: Char) -> Bool {
  character is ' ' | '\u{300}'..='\u{36f}'
    or unicode.category(character).label.starts_with("P")
    // Unicode doesn't call these punctuation, but people type them as apostrophes.
    or character is '`' | '´' | 'ʻ' | 'ʼ'
}

// Older programs saved some names that aren't ASCII in another spelling.
pub fn Trace.respell(edit self) {
  match edit self {
    :drive(name) | :frames(name, _) | :visit(name, _) => if not name.is_ascii() {
      name = name_key(name)
    }
    :contents(_) => {}
  }
}

pub spec fn Trace.meets(self, other: Trace) -> Bool {
  opaque
  match (self, other) {
    (:frames(source, span), :frames(other_source, other_span)) => {
      source == other_source and span.overlaps(other_span)
    }
    (:frames(_, _), _) | (_, :frames(_, _)) => false
    else => @key() == other.key()
  }
}

// What a trace is compared by. The trace itself keeps a street's longer name, for `why` to print.
pub fn Trace.key(self) -> Trace {
  if self is :visit(street, day) { :visit(street_key(street), day) } else { self }
}

pub spec fn are_related(ours: [Trace], theirs: [Trace]) -> Bool {
  any one in ours {
    any other in theirs { one.meets(other) }
  }
}

pub spec fn share_frames(ours: [Trace], theirs: [Trace]) -> Bool {
  any one in ours {
    any other in theirs { one is :frames(_, _) and one.meets(other) }
  }
}

// Up to this many traces, searching a list is quicker than making a Set of it.
const few = 16

// Returns those of `traces` that aren't in `known`, once each.
pub fn new_traces(known: [Trace], traces: [Trace]) -> List<Trace> {
  claim every trace: Trace {
    result.has(trace) == (traces.has(trace) and not known.has(trace))
  }

  if traces.size > few { return Set.of(traces).difference(Set.of(known)).keys() }
  var found = List<Trace>()
  for trace in traces {
    if not known.has(trace) { found.push_unique(trace) }
  }

  found
}

// Adds those of `more` that are new.
pub fn add_new(edit traces: List<Trace>, more: [Trace]) {
  claim every trace: Trace {
    traces.has(trace) == ((old traces).has(trace) or more.has(trace))
  }

  traces.append(new_traces(traces, more))
}

// The traces of many clips, kept so that a clip can be compared with all of them at once.
pub type Footprint { exact: Set<Trace>, pub readonly frames: Map<Text, SpanSet> }

pub fn Footprint.new() -> Footprint {
  claim every trace: Trace { not result.meets(trace) }

  Footprint { exact: Set(), frames: Map() }
}

pub spec fn Footprint.meets(self, trace: Trace) -> Bool {
  opaque
  match trace {
    :frames(source, span) => @frames.get(source) is some(set) and set.meets(span)
    else => @exact.has(trace.key())
  }
}

// Whether a clip with these traces is related to one that has been added.
pub fn Footprint.touches(self, traces: [Trace]) -> Bool {
  claim result == any trace in traces { @meets(trace) }

  traces.any(trace => match trace {
    :frames(source, span) => @frames.get(source) is some(set) and set.overlaps(span)
    else => @exact.has(trace.key())
  })
}

// Whether adding this trace would add nothing.
pub fn Footprint.covers(self, trace: Trace) -> Bool {
  claim every other: Trace {
    if result and trace.meets(other) { @meets(other) }
  }

  match trace {
    :frames(source, span) => @frames.get(source) is some(set) and set.covers(span)
    else => @exact.has(trace.key())
  }
}

pub fn Footprint.add(edit self, traces: [Trace]) {
  claim every other: Trace {
    @meets(other) == ((old self).meets(other) or any trace in traces { trace.meets(other) })
  }

  for trace in traces { @add_one(trace) }
}

fn Footprint.add_one(edit self, trace: Trace) {
  claim every other: Trace {
    @meets(other) == ((old self).meets(other) or trace.meets(other))
  }

  match trace {
    :frames(source, span) => @frames.get_or_insert(source, SpanSet()).add(span)
    else => _ = @exact.add(trace.key())
  }
}
