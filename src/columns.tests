import ./findings { Findings }
import ./model { Fact }

fn placed(notes: Str) -> (Layers, Columns) {
  diagram = Diagram.of(Findings.of(notes))
  sorted = Layers.of(diagram)
  (sorted, Columns.of(diagram, sorted))
}

test "a plain stack is straight, whatever the widths of its boxes" {
  (_, columns) = placed("1 cuts 20. 20 cuts 300. 300 is the same as 4. 4 cuts 5.")
  expect columns.places.all(place => place.outlet() == columns.places[0].outlet())
}

test "deposits share a bus only if they lie over just the same ones" {
  expect placed("1 and 2 cut into 3 and 4.").1.buses.size == 1
  expect placed("1 cuts 3 and 4. 2 cuts 4.").1.buses.size == 2
}

test "slots never touch" (facts: List<Fact>) {
  (sorted, columns) = placed(model.written(model.made_consistent(facts)))
  for layer in sorted.order {
    var first_free = 0
    for slot in layer {
      expect columns.places[slot].left >= first_free
      first_free = columns.places[slot].left + columns.places[slot].width + 1
    }
  }
}
