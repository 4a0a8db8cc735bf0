import ./clips { Clip }

fn Ledger.add(edit self, number: Size, place: Place, clip: Clip) {
  for _ in 0..number {
    name = "{@clips.size}"
    @clips[name] = clip
    @places[name] = place
  }
}

test "the report counts the listed clips, and states each miss" {
  var ledger = Ledger(Goals { rain: 50, crowd: 12.5 })
  ledger.add(4, :development, Clip { conditions: [:rain, :dark] })
  ledger.add(1, :development, Clip { conditions: [:crowd] })
  ledger.add(3, :development, Clip { conditions: [:rain] })
  ledger.add(1, :test, Clip { conditions: [:rain, :dark] })
  ledger.add(1, :test, Clip {})
  ledger.add(9, :test, Clip { conditions: [:crowd], is_listed: false })
  ledger.add(3, :quarantine, Clip { conditions: [:dark] })

  expect text(ledger) == """
    tree         clips  rain  dark  crowd
    development      8     7     4      1
    test             2     1     1      0
    quarantine       3     0     3      0

    proportion            actual  wanted
    clips in test          20.0%   20.0%  met
    rain in test           50.0%   50.0%  met
    dark in test           50.0%   50.0%  met
    crowd in test           0.0%   12.5%  MISSED
    rain in development    87.5%   50.0%  MISSED
    dark in development    50.0%   50.0%  met
    crowd in development   12.5%   12.5%  met

    2 of 7 missed, with a tolerance of 2.0 points.

    """
}

test "the report ends with the versions, oldest first, and is otherwise as it is without them" {
  var ledger = Ledger(Goals {})
  ledger.add(1, :test, Clip { conditions: [:rain, :dark, :crowd] })
  ledger.add(2, :test, Clip { conditions: [:rain, :dark] })
  ledger.add(1, :test, Clip { conditions: [:rain] })
  ledger.add(1, :development, Clip { conditions: [:crowd] })
  _ = ledger.freeze("v9")
  ledger.add(1, :test, Clip { conditions: [:crowd] })
  _ = ledger.freeze("v10")
  ledger.places["0"] = :quarantine

  expect text(ledger) == text(Ledger { ..ledger, versions: Map() }) + """

    v9: 3 of 4 clips, 3 rain, 2 dark, 0 crowd
    v10: 4 of 5 clips, 3 rain, 2 dark, 1 crowd

    """
}

test "with no clips, everything is missed" {
  report = text(Ledger(Goals {}))
  expect report.count("MISSED") == 7 and report.contains("7 of 7 missed")
}

// Reads the report as a person would, and works each proportion out from the counts above it.
test "the verdicts and their total follow from the printed counts" (
  goals: Goals,
  placed: List<(Place, Clip)>,
) {
  var ledger = Ledger(goals)
  for (place, clip) in placed { ledger.add(1, place, clip) }
  lines = text(ledger).lines()
  [development, test] = lines[1..3].map(line => line.words().filter_map(word => word.to_int()))
    else panic("there are two sides")

  var met: List<Bool> = [is_near(test[0], test[0] + development[0], goals.test.units, 1000, goals)]
  for tree in [test, development] {
    for index, goal in [goals.rain, goals.dark, goals.crowd] {
      (part, whole) = goal.map(percent => (Int(percent.units), 1000))
        else (test[index + 1] + development[index + 1], test[0] + development[0])
      met.push(is_near(tree[index + 1], tree[0], part, whole, goals))
    }
  }

  expect lines[6..13].map(line => line.ends_with(" MISSED")) == met.map(is_met => not is_met)
  expect lines[14].starts_with("{met.count(is_met => not is_met)} of 7 missed")
}

fn is_near(part: Int, whole: Int, wanted_part: Int, wanted_whole: Int, goals: Goals) -> Bool {
  gap = (part * wanted_whole - wanted_part * whole).abs()
  whole > 0 and 1000 * gap <= goals.tolerance.units * whole * wanted_whole
}
