import unicode
import ./groups
import ./scenes/manifests { header }
import ./traces { Footprint }

fn problem_with(row: Str) -> Text {
  _ = parse("{header}{row}\n") catch e {
    return match e {
      Invalid(invalid) => "{invalid.line}: {invalid.problem}"
      else => "{e}"
    }
  }

  "accepted"
}

test "a clip has all that its rows say" {
  rows = """
    a/1.mp4,Monday,front,0,99,Elm Street,2027-01-04,yes,no,no
    a/1.mp4,monday,front,0,99,Oak,2027-01-05,0,TRUE,false
    """
  clips = parse(header + rows)
  expect clips.keys() == ["a/1.mp4"]
  expect clips.get("a/1.mp4") == Clip {
    traces: [
      :drive("monday"),
      :frames("front", Span { first: 0, last: 99 }),
      :visit("elm street", time.Date { year: 2027, month: 1, day: 4 }),
      :visit("oak", time.Date { year: 2027, month: 1, day: 5 }),
    ],
    conditions: [:rain, :dark],
  }
}

test "columns may be in any order, and others are ignored" {
  text = """
    note,crowd,dark,rain,day,street,last_frame,first_frame,source,drive,file
    fine,no,no,no,2027-01-04,Elm,9,0,front,monday,a
    """
  expect parse(text) == parse("{header}a,monday,front,0,9,Elm,2027-01-04,no,no,no")
}

test "case, spacing and how an accent is typed don't make another street" {
  spelling = each(" RUE  ÉMILE ", "Rue\tE\u{301}mile", "rue\u{a0}émile")
  expect key_of("street", spelling) == "rue émile"
}

test "wide spaces, invisible characters and Turkish capitals don't make another street" {
  (one, other) = each(
    ("Elm Street", "Elm\u{3000}Street"),
    ("Elm Street", "Elm\u{202f}Street"),
    ("Elm Street", "Elm Street\u{200b}"),
    ("Elm Street", "\u{feff}Elm Street"),
    ("Hauptstraße", "Haupt\u{ad}straße"),
    ("istiklal", "İSTİKLAL"),
    ("Işık", "IŞIK"),
  )

  expect key_of("street", one) == key_of("street", other)
}

test "no space, invisible character or change of case in Unicode makes another street" {
  for code in 0..=0x10_ffff {
    character = Char.of(u32(code)) else continue
    name = "x{character}x"
    if character.is_space() {
      expect key_of("street", " x{character}{character}x{character}") == "x x"
    } else if unicode.is_default_ignorable(character) {
      expect key_of("street", name) == "xx"
    } else if unicode.is_upper(character) or unicode.is_lower(character) {
      for other in [unicode.upper(name), unicode.lower(name), unicode.lower_simple(name)] {
        expect key_of("street", other) == key_of("street", name)
      }

      // A saved key is respelled each time that it's loaded.
      expect name_key(name_key(name)) == name_key(name)
    }
  }
}

fn is_same_street(one: Str, other: Str) -> Bool {
  day = time.Date { year: 2027, month: 1, day: 4 }
  var footprint = Footprint()
  footprint.add([:visit(key_of("street", one), day)])
  footprint.touches([:visit(key_of("street", other), day)])
}

test "just the punctuation, spaces, accents and invisible characters in Unicode don't count" {
  for code in 0..0x2_0000 {
    character = Char.of(u32(code)) else continue
    if character.is_unsafe_to_print() { continue }

    // Unicode's rules for case make this accent the letter ι.
    if unicode.nfd("{character}").contains("\u{345}") { continue }

    unaccented = unicode
      .split_where(unicode.nfd("{character}"), part => part is '\u{300}'..='\u{36f}')
      .join("")
    is_nothing = unaccented.char_list().all(part => {
      unicode.category(part).label.starts_with("P")
        or "`´ʻʼ".contains("{part}")
        or part.is_space()
        or unicode.is_default_ignorable(part)
    })

    expect (code, is_same_street("x{character}x", "xx")) == (code, is_nothing)
    expect (code, is_same_street("x{character}x", "x{unaccented}x")) == (code, true)
  }
}

test "other letters make another street, and so do other marks if a name has nothing else" {
  expect not is_same_street("Elm St", "Elm Street")
  expect not is_same_street("?", each("-", "??", "?\u{301}"))
  expect not is_same_street("? ?", "??")
  expect is_same_street("? ?", " ?  ?")
}

test "punctuation, spaces and accents still make another drive or source" {
  clips = parse(
    header + """
      a,e-1,e-1,0,9,Elm,2027-01-04,no,no,no
      b,{each("e1", "e 1", "é-1")},{each("e1", "e 1", "é-1")},0,9,Oak,2027-01-04,no,no,no
      """
  )
  expect groups.find(clips, ["a", "b"]).size == 2
}

test "a path that could leave the folder, or has another spelling, is refused" {
  name = each("", "/a", "../a", "a/../b", "./a", "a//b", "a/", "a\u{1b}b")
  expect problem_with("{name},d,s,0,9,Elm,2027-01-04,no,no,no")
    == "2: file must be a plain relative path, such as monday/001.mp4"
}

test "a fact that's missing or impossible is refused" {
  expect problem_with("a, ,s,0,9,Elm,2027-01-04,no,no,no") == "2: drive can't be blank"
  expect problem_with("a,d,,0,9,Elm,2027-01-04,no,no,no") == "2: source can't be blank"
  expect problem_with("a,d,s,0,9,,2027-01-04,no,no,no") == "2: street can't be blank"
  expect problem_with("a,d\u{1b},s,0,9,Elm,2027-01-04,no,no,no")
    == "2: drive has a control character"
  expect problem_with("a,d,s,0,9,Elm,2027-01-04,no,,no") == "2: dark must be yes or no"
  expect problem_with("a,d,s,{each(-1, 10)},9,Elm,2027-01-04,no,no,no")
    == "2: first_frame must be from 0 to last_frame"
  expect parse("{header}a,d,s,0,9,Elm,2027-02-30,no,no,no") fails csv.RecordError {
    column: "day",
    line: 2,
    ..,
  }
}

test "a manifest needs its header, but no rows" {
  expect parse(header).is_empty()
  expect parse("") fails Invalid { line: 1, problem: "there's no column called file" }
}
