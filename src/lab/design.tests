test "no control, invisible character or odd space is legible, wherever it's put" {
  name = each("Cc", "Cf", "White_Space", "Default_Ignorable_Code_Point")
  ranges = unicode.property_ranges(name) else panic("no such property")
  for range in ranges.chunks(2) {
    for point in range[0]..=range[1] {
      c = Char(u32(point))
      expect not is_legible("REF {c}1")
      if c != ' ' {
        expect ["{c}REF", "RE{c}F", "REF{c}"].all(code => not is_legible(code))
      }
    }
  }
}

test "the names that labs use are legible" {
  expect is_legible(each("9E10", "anti-TNF-α 2", "A&B #2+", "CD3ε×CD19", "Mu\u{308}ller", "抗体-1"))
}
