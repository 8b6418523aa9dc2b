fn chars_with(property: Str) -> Set<Char> {
  ranges = unicode.property_ranges(property) else panic("Unicode has that property")
  var found = Set<Char>()
  for pair in ranges.chunks(2) {
    for code in pair[0]..=pair[1] { found.add(Char.of(u32(code)) else continue) }
  }

  found
}

// The only format characters that are drawn are signs that go around a number. No property lists
// the blanks and placeholders that are added last.
fn invisible_chars() -> Set<Char> {
  var all = chars_with("Format").difference(chars_with("Prepended_Concatenation_Mark"))
  for property in ["White_Space", "Control", "Default_Ignorable_Code_Point"] {
    all.add_all(chars_with(property))
  }

  all.extend("\u{2800}\u{fffc}\u{13440}\u{13441}\u{13442}\u{16fe4}\u{1d159}".char_list())
  all
}

test "of all characters, just the visible ones can begin or end a name, apart from one selector" {
  set_time_limit(2m)
  (invisible, selectors) = (invisible_chars(), chars_with("Variation_Selector"))
  var misjudged = Set<Text>()
  for code in 0..=0x10_ffff {
    char = Char.of(u32(code)) else continue
    is_visible = not invisible.has(char)
    for (name, is_taken) in [
      ("{char}", is_visible),
      ("{char}葛", is_visible),
      ("X{char}", is_visible),
      ("X{char}Y", true),
      ("葛{char}", is_visible or selectors.has(char)),
      ("葛\u{fe0f}{char}", is_visible),
      ("X{char}\u{fe0f}", is_visible and code > 127),
    ] {
      if ends_suit_new_name(name) != is_taken { misjudged.add(code.hex(4)) }
    }
  }

  expect misjudged.keys() == []
}
