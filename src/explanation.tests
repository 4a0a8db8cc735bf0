import time
import ./clips { Clip }
import ./goals { Goals }
import ./spans { Span }

test "each kind of tie is named, and unrelated clips aren't" {
  ties: List<Trace> = [
    :drive("monday"),
    :frames("front", Span { first: 0, last: 99 }),
    :visit("elm", time.Date { year: 2027, month: 1, day: 4 }),
    :contents("ab12"),
    :drive("tuesday"),
  ]
  var ledger = Ledger(Goals {})
  ledger.clips["bridge"] = Clip { traces: ties[..4] }
  ledger.places["bridge"] = :quarantine
  for index, tie in ties {
    ledger.clips["{index}"] = Clip { traces: [tie], is_listed: index != 2 }
    ledger.places["{index}"] = if index < 2 { :test } else { :development }
  }

  expect explain(ledger, "bridge") == """
    bridge: quarantine
      related to development/2 (no longer listed): elm on 2027-01-04
      related to development/3: the same bytes
      related to test/0: drive monday
      related to test/1: overlaps its frames 0 to 99 of front

    """
}
