import ./findings { Findings }

// Each layer's numbers, with a bar for a line that passes through it.
fn layered(notes: Str) -> List<Text> {
  diagram = Diagram.of(Findings.of(notes))
  layers = Layers.of(diagram)
  names: List<Text> = layers.slots.map(slot => {
    if slot.content is :box(group) { diagram.groups[group].numbers.join("=") } else { "|" }
  })

  layers.order.map(layer => layer.map(slot => copy names[slot]).join(" "))
}

test "the latest deposit comes first" {
  expect layered("14 lies under 9. 2 seals 9. 5 is ash.") == ["2 5", "9", "14"]
  expect layered("").is_empty()
}

test "a deposit with nothing over it sits just above what it cuts" {
  expect layered("1 cuts 2. 2 cuts 3. 3 cuts 4. 9 cuts 4.") == ["1", "2", "3 9", "4"]
}

test "a short side branch stays at its top" {
  expect layered("1 cuts 2 and 9. 2 cuts 3. 3 cuts 4. 9 cuts 4.") == ["1", "2 9", "3 |", "4"]
}

test "long links from one deposit share a line" {
  notes = "1 cuts 2, 8 and 9. 2 cuts 3. 3 cuts 4. 4 cuts 5. 8 cuts 4. 9 cuts 5."
  expect layered(notes) == ["1", "2 |", "3 8 |", "4 9", "5"]
}

test "a layer is reordered so that lines needn't cross" {
  expect layered("1 cuts 4. 2 cuts 5. 3 cuts 4.") == ["1 3 2", "4 5"]
}
