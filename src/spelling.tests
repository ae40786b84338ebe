fn clashes(a: Str, b: Str) -> Bool {
  found = first_clash(["{a}", "{b}"])
  expect first_clash(["{b}", "{a}"]) == found
  found is not none
}

test "every letter of every alphabet clashes with its capital and its small form" {
  var pairs = 0
  for code in 0..0x20000 {
    letter = Char.of(u32(code)) else continue
    if unicode.category(letter).label is "Lo" | "Cn" | "Co" { continue }
    forms = [
      unicode.upper("{letter}"),
      unicode.lower("{letter}"),
      "{unicode.lower_char(letter)}",
      "{unicode.upper_char(letter)}",
      "{unicode.title_char(letter)}",
      "{unicode.fold_char(letter)}",
    ]

    for form in forms.filter(form => form != "{letter}") {
      pairs += 1
      expect clashes("1 {letter}a", "1 {form}A")
    }
  }

  expect pairs > 8000
}

test "any text clashes with itself in capitals, in small letters or with more space" (text: Text) {
  for other in [unicode.upper(text), unicode.lower(text), "{text} ", text.replace(" ", "\t ")] {
    expect clashes(text, other) == (other != text)
  }
}

test "different small letters don't clash, even where they have the same capitals" {
  (a, b, capitals) = each(("Kır 5", "Kir 5", "KIR 5"), ("Maße 5", "Masse 5", "MASSE 5"))
  expect not clashes(a, b) and clashes(a, capitals) and clashes(b, capitals)
  expect first_clash([a, b, b, capitals]) == (0, 3)
}

test "nothing but capitals and white space is guessed at" {
  other = each(
    "4 Rue Emile",
    "4 Rue E\u{301}mile",
    "4 Rue Émile\u{307}",
    "4 Rue Émile\u{200b}",
    "4, Rue Émile",
    "4 R. Émile",
    "4Rue Émile",
    "\u{ff14} Rue Émile",
  )

  expect not clashes("4 Rue Émile", other)
}

test "quoting shows each kind of white space, and where the text ends" {
  expect quoted(" Rue  Émile ") == `" Rue  Émile "`
  expect quoted("2\u{a0}Mill\tLane\r\n") == `"2\u{00a0}Mill\tLane\r\n"`
  expect quoted(`"Mill" \t`) == `"\"Mill\" \\t"`
}
