fn is_same(first: Str, second: Str) -> Bool { Name(first).matches(Name(second)) }

test "a merchant is recognized in its other wordings" {
  (first, second) = each(
    ("SQ *BLUE BOTTLE", "Blue Bottle Coffee Oakland CA"),
    ("PENDING TST* LUIGIS", "Luigi's Trattoria"),
    ("STARBUCKS STORE 0123", "STARBUCKS #123 SEATTLE"),
    ("AMZN Mktp US*2K4LM", "Amazon.com"),
    ("WHOLE FDS MKT", "Whole Foods Market"),
    ("WAL-MART #12", "WALMART SUPERCENTER"),
    ("CHEESECAKE FACT", "The Cheesecake Factory"),
    ("CAFE ZURICH", "Café Zürich"),
    ("ПЯТЁРОЧКА 77", "Пятёрочка Москва"),
    ("POS 76", "76"),
  )
  expect is_same(first, second) and is_same(second, first)
}

test "merchants that only look alike are told apart" {
  (first, second) = each(
    ("BLUE BOTTLE", "BLUE APRON"),
    ("UBER TRIP", "UBER EATS"),
    ("SHELL", "SHELLYS DINER"),
    ("BAR", "BARBER"),
    ("ART", "AIRPORT PARKING"),
    ("SKY", "SPARKY'S"),
    ("PAYPAL *ETSY", "PAYPAL *EBAY"),
    ("76", "7611"),
    ("POS PURCHASE", "POS PURCHASE"),
    ("", "Cafe"),
  )
  expect not is_same(first, second) and not is_same(second, first)
}

test "any two descriptions compare the same both ways" (first: Text, second: Text) {
  expect is_same(first, second) == is_same(second, first)
}

test "a name with a digit in it isn't mistaken for its town" {
  expect not is_same("1PASSWORD TORONTO ON", "241PIZZA TORONTO ON")
  expect not is_same("76 OAKLAND", "OAKLAND ZOO")
  expect is_same("1PASSWORD", "1PASSWORD TORONTO ON")
}
