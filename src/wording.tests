fn named(text: Str) -> List<Text> {
  goods = [("mug", "M-10", "Mug"), ("lid", "M-100", "Mug lid"), ("bowl", "2", "Müsli bowl")]
  named_lines(text, goods.map(((id, sku, name)) => Line {
    id,
    sku,
    name,
    quantity: 1,
    unit_price: 1,
  }))
}

test "goods are named by SKU or by name, in any case" {
  expect named("m-10 arrived chipped") == ["mug"]
  expect named("Returned: MÜSLI BOWL, 2 mugs.") == ["mug", "bowl"]
}

test "part of a word or a name is no match" {
  expect named(each("", "smug", "mugshot", "M-1", "the bowl", "2 items")).is_empty()
}

test "the longer of two overlapping names wins" {
  expect named("mug lid cracked") == ["lid"]
  expect named("mug and mug lid") == ["mug", "lid"]
}

test "a text that may say what didn't come back names nothing" {
  expect named(each("kept the mug", "all but the mug", "The mug isn't coming back")).is_empty()
}

test "a negation counts without its apostrophe" {
  expect named(each("didnt send the mug back", "cannot return the mug")).is_empty()
}

test "no spelling of a negative contraction names any goods" {
  stem = each(
    "aren",
    "can",
    "couldn",
    "didn",
    "doesn",
    "don",
    "hadn",
    "hasn",
    "haven",
    "isn",
    "shouldn",
    "wasn",
    "weren",
    "won",
    "wouldn",
  )
  text = "mug {stem}{each("'", "’", "‘", "´", "`", "ʼ", " ", "")}t come back"
  expect named(each(text, text.upper_ascii())).is_empty()
}

test "a word that only ends like a contraction is no negation" {
  expect named("{each("sent", "want", "dent in", "front of")} mug") == ["mug"]
}
