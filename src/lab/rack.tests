fn designs_in(rack: Rack) -> Text {
  rack.slots.map(slot => Text(slot?.design else "-")).join(" ")
}

test "a shared design takes one tube, and a full rack still has room for what it holds" {
  var rack = Rack(4)
  rack.book(1, ["A", "REF"])
  expect not rack.has_room_for(["B", "C", "D", "REF"])
  rack.book(2, ["B", "C", "REF"])
  expect designs_in(rack) == "A REF B C"
  expect rack.has_room_for(["A", "C"]) and not rack.has_room_for(["A", "D"])
}

test "a release leaves shared tubes where they are, and the gaps are filled lowest first" {
  var rack = Rack(6)
  rack.book(1, ["A", "REF", "B"])
  rack.book(2, ["C", "REF"])
  rack.release(1)
  expect designs_in(rack) == "- REF - C - -"
  rack.book(3, ["D", "C", "E", "F"])
  expect designs_in(rack) == "D REF E C F -"
  rack.release(2)
  expect designs_in(rack) == "D - E C F -"
}

type Pick = Int where 0 <= it < 8
type Step = book(List<Pick>) | release(Pick)

// The model only lists each comparison's designs. A run needs a tube for each one in their union.
test "the rack holds just the union of its comparisons" (steps: List<Step>) {
  var rack = Rack(5), model = Map<Int, List<Text>>()
  for number, step in steps {
    match step {
      :book(picks) => {
        designs = Set.of(picks.map(pick => "D{pick}")).keys()
        fits = Set.of(model.values().flat_map(it => copy it) + designs).size <= 5
        expect rack.has_room_for(designs) == fits
        if fits {
          rack.book(number, designs)
          model[number] = designs
        }
      }
      :release(back) => {
        rack.release(number - back)
        _ = model.swap_remove(number - back)
      }
    }

    needed = Set.of(model.values().flat_map(it => copy it)).keys().sorted()
    expect rack.slots.filter_map(slot => slot?.design).sorted() == needed
  }
}
