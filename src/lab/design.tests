test "no control, invisible character or odd space is legible, wherever it's put" {
  for c in chars_with(each("Cc", "Cf", "White_Space", "Default_Ignorable_Code_Point")) {
    expect not is_legible("REF {c}1")
    if c != ' ' {
      expect ["{c}REF", "RE{c}F", "REF{c}"].all(code => not is_legible(code))
    }
  }
}

test "no name is legible with a blank symbol anywhere in it" (before: Text, after: Text) {
  expect not is_legible("{before}{each('\u{2800}', '\u{fffc}', '\u{1d159}')}{after}")
}

test "the names that labs use are legible" {
  expect is_legible(each("9E10", "anti-TNF-α 2", "A&B #2+", "CD3ε×CD19", "Mu\u{308}ller", "抗体-1"))
}

fn chars_with(property: Str) -> List<Char> {
  ranges = unicode.property_ranges(property) else panic("no such property")
  var found = List<Char>()
  for range in ranges.chunks(2) {
    for point in range[0]..=range[1] { found.push(Char(u32(point))) }
  }

  found
}

test "every dash and minus sign but the plain hyphen is odd, wherever it's put" {
  for c in chars_with("Dash") + ['˗', '⁃', '⁒', '⎯', '─', '━', '➖', '⹃'] {
    expect ["{c}KES", "KES{c}101", "KES-101{c}"].all(code => has_odd_dash(code) == (c != '-'))
  }
}

test "no letter of any alphabet is an odd dash, even one that looks like it, and nor is any ASCII" {
  for c in chars_with(each("Letter", "ASCII")) { expect not has_odd_dash("{c}") }
  expect not has_odd_dash("CD3ε×CD19 ±")
}
