import ./samples { Knack }

test "every snowman reads back as it was written" (knack: Knack) {
  expect parse(write(knack.built()))?.balls == knack.built().balls
}

test "a damaged or impossible snowman is refused" {
  text = each("", "5-5-5-5", "5-5-5-5-5-5", "4-5-5-5-5", "5-5-5-5-17", "5-5-x-5-5", "-5-5-5-5-5")
  expect parse(text) is none
}
