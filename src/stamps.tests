import json

test "a stamp is saved as the text that it has always been" {
  stamp = Stamp { inode: 12, state: "9 1000 2000" }
  expect json.encode(stamp) == `"12 9 1000 2000"`
  expect json.decode<Stamp>(`"12 9 1000 2000"`) == stamp
}

test "whatever a ledger has for a stamp, it's saved again as it was" (rest: Text) {
  text = each("", "12", "12 ", "012 ", "+12 ", "-12 ", " ") + rest
  expect json.encode(json.decode<Stamp>(json.encode(text))) == json.encode(text)
}
