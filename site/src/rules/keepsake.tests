import ./samples { Knack, tower_of }

test "every snowman reads back as it was written" (knack: Knack) {
  expect parse(write(knack.built()), knack.snow) == knack.built()
}

test "a damaged or impossible snowman is refused" {
  text = each("", "5-5-5-5", "5-5-5-5-5-5", "4-5-5-5-5", "5-5-5-5-17", "5-5-x-5-5", "-5-5-5-5-5")
  expect parse(text, each(Snow.all)) is none
}

test "an address ends in its snow, unless that's Packed" {
  (snow, ending) = each((Snow.powder, "&snow=powder"), (:packed, ""), (:wet, "&snow=wet"))
  expect "{address(tower_of([32, 9], snow: snow))}" == "?unfinished=32-9{ending}"
  expect "{address(tower_of([5, 6, 7, 8, 9], snow: snow))}" == "?snowman=5-6-7-8-9{ending}"
}

test parse_snow {
  none     => :packed
  "powder" => :powder
  "packed" => :packed
  "wet"    => :wet
  "slush"  => none
  "Wet"    => none
  ""       => none
}
