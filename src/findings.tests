import ./model { Dig, Fact }

fn Findings.number_at(self, caret: Size) -> Text? { @numbers[try @deposit_at(caret)] }

test "the deposits are those that are related or described" {
  findings = Findings.of("14 lies under 09. It has 3 bones.\n20 is ash.")
  expect findings.numbers == ["9", "14", "20"]
  expect findings.site.relations == [Relation { upper: 0, lower: 1, sentence: 0 }]
}

test "the caret finds a deposit wherever it's mentioned, but not in a measurement" {
  findings = Findings.of("14 cuts 9. See 14, 9 cm down.")
  expect findings.number_at(each(0, 1, 2, 15, 17)) == "14"
  expect findings.number_at(each(3, 11, 19)) is none
}

test "AD 1850 is never a deposit, even where there's one of that number" {
  notes = "1850 is ash. 1004 {each("predates", "overlies")} AD 1850. AD 1850 overlies 3."
  findings = Findings.of(notes)
  expect findings.numbers == ["1850"] and findings.mentions.size == 1
}

test "an order that needs a contradicted sentence is doubtful" {
  findings = Findings.of("1 cuts 2. 2 cuts 3. 3 cuts 2. 3 cuts 4. 2 cuts 5.")
  expect findings.verdicts(0).map(verdict => verdict.is_doubtful)
    == [false, false, true, true, false]
  expect findings.disputed_sentences().keys() == [2, 1]
}

fn expect_model_agrees(facts: [Fact]) {
  known = model.known_from(facts)
  findings = Findings.of(model.written(facts))
  expect findings.contradictions.is_empty() != known.is_contradictory()

  // Which chains to show is the editor's choice, so the model is told.
  firm = model.known_from(model.without(facts, findings.disputed_sentences()))
  expect not firm.is_contradictory()

  values = findings.numbers.map(number => model.value_of(number))
  expect Set.of(values) == Set.of(facts.flat_map(fact => [Int(fact.subject), fact.object]))
  for deposit, value in values {
    for other, verdict in findings.verdicts(deposit) {
      expect verdict.standing.name == known.standing(values[other], value).name
      expect verdict.is_doubtful == known.is_doubtful(firm, values[other], value)
    }
  }
}

test "written notes agree with the plain model" (facts: List<Fact>) { expect_model_agrees(facts) }

test "so do notes with only a few slips" (dig: Dig) { expect_model_agrees(dig.facts()) }
