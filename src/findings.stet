// All that some notes say. It's worked out from their text alone, so nothing outlives the sentence
// that it rested on.
import ./chains { Relation, Site, Step }
import ./contradictions { Contradiction, are_separate, is_consistent, outside }
import ./entries { Sentence }
import ./grammar { Reading, Statement }
import ./order { Standing, lies_over }
import ./vocabulary
import ./words { Span, Word }

// A place where the notes give a deposit's number.
pub data Mention { span: Span, deposit: Size, is_left_out: Bool }

pub type Findings {
  // The deposits' numbers, in order. Elsewhere a deposit is known by its index here.
  pub readonly numbers: List<Text>,
  pub readonly sentences: List<Sentence>,
  pub readonly mentions: List<Mention>,
  pub readonly site: Site,
  pub readonly contradictions: List<Contradiction>,
  undisputed: Site,
}
  claim @numbers.size == @site.deposit_count() and @numbers.all_distinct(number => number)

  // Each relation is a statement of the sentence that it names, and no statement is left out.
  claim every relation in @site.relations { is_written(relation, @sentences, @numbers) }
  claim every index, sentence in @sentences {
    every statement in sentence.reading.statements {
      is_recorded(statement, index, @site.relations, @numbers)
    }
  }

  // The contradictions that are shown are real, and share no statement.
  claim every found in @contradictions { found.is_real(@site.relations) }
  claim @contradictions.is_empty() == is_consistent(@site.relations)
  claim are_separate(@contradictions)

  // The statements that are in none of them agree with each other.
  claim @undisputed.relations == outside(@site.relations, @contradictions)
  claim @undisputed.deposit_count() == @site.deposit_count()
  claim is_consistent(@undisputed.relations)

// Whether the relation is between the statement's deposits, and the way round that it says.
spec fn expresses(relation: Relation, statement: Statement, numbers: [Text]) -> Bool {
  (upper, lower) = (numbers.get(relation.upper), numbers.get(relation.lower))
  match statement.sense {
    :later => not relation.is_same and upper == statement.subject and lower == statement.object
    :earlier => not relation.is_same and lower == statement.subject and upper == statement.object
    :same => relation.is_same and upper == statement.subject and lower == statement.object
  }
}

spec fn is_written(relation: Relation, sentences: [Sentence], numbers: [Text]) -> Bool {
  relation.sentence < sentences.size
    and any statement in sentences[relation.sentence].reading.statements {
      expresses(relation, statement, numbers)
    }
}

spec fn is_recorded(
  statement: Statement,
  sentence: Int,
  relations: [Relation],
  numbers: [Text],
) -> Bool {
  any relation in relations {
    relation.sentence == sentence and expresses(relation, statement, numbers)
  }
}

pub fn Findings.of(notes: Str) -> Findings {
  // Each line is read by itself, so none changes what another states.
  claim result.sentences == words.lines(notes).flat_map(line => entries.read_line(line))

  lines = words.lines(notes)
  sentences = lines.flat_map(line => entries.read_line(line))
  numbers = deposit_numbers(sentences)
  deposits = indexes_of(numbers)
  site = Site.new(numbers.size, relations_in(sentences, deposits, proof_only(numbers)))
  found = contradictions.find_all(site)
  undisputed = contradictions.set_aside(site, found)
  var mentions = List<Mention>(), index: Size = 0
  for line in lines {
    for run in line.sentences {
      mentions += mentions_in(run, sentences[index].reading, deposits)
      index += 1
    }
  }

  Findings { numbers, sentences, mentions, site, contradictions: found, undisputed }
}

fn deposit_numbers(sentences: [Sentence]) -> List<Text> {
  claim result.all_distinct(number => number)

  var numbers = Set<Text>()
  for sentence in sentences {
    numbers.extend(sentence.reading.described)
    for statement in sentence.reading.statements {
      numbers.extend([statement.subject, statement.object])
    }
  }

  numbers.keys().sorted_by(number => words.number_key(number))
}

spec fn is_index(deposits: Map<Text, Size>, numbers: [Text]) -> Bool {
  every number, deposit in deposits { numbers.get(deposit) == number }
}

fn indexes_of(numbers: [Text]) -> Map<Text, Size> {
  claim is_index(result, numbers)

  var deposits = Map<Text, Size>()
  for deposit, number in numbers { deposits[number] = deposit }

  deposits
}

fn relations_in(
  sentences: [Sentence],
  deposits: Map<Text, Size>,
  numbers: ProofOnly<List<Text>>,
) -> List<Relation> {
  proved require is_index(deposits, numbers)
  claim every relation in result { is_written(relation, sentences, numbers) }
  claim every index, sentence in sentences {
    every statement in sentence.reading.statements {
      is_recorded(statement, index, result, numbers)
    }
  }

  var relations = List<Relation>()
  for index, sentence in sentences {
    for at, statement in sentence.reading.statements {
      invariant every relation in relations { is_written(relation, sentences, numbers) }

      invariant every done in sentence.reading.statements[..at] {
        is_recorded(done, index, relations, numbers)
      }

      relations.push(relation_of(statement, index, deposits))
    }
  }

  relations
}

fn relation_of(statement: Statement, sentence: Size, deposits: Map<Text, Size>) -> Relation {
  subject = deposits.get(statement.subject) else panic("every subject is a deposit")
  object = deposits.get(statement.object) else panic("every object is a deposit")
  match statement.sense {
    :later => Relation { upper: subject, lower: object, sentence }
    :earlier => Relation { upper: object, lower: subject, sentence }
    :same => Relation { upper: subject, lower: object, is_same: true, sentence }
  }
}

fn mentions_in(sentence: [Word], reading: Reading, deposits: Map<Text, Size>) -> List<Mention> {
  var mentions = List<Mention>()
  for at, word in sentence {
    if not word.is_number() { continue }
    if sentence.get(at + 1) is some(next) and vocabulary.sure_units.has(next.text) { continue }
    if word.kind is :number and sentence.get(at - 1)?.text == "ad" { continue }
    if deposits.get(word.text) is some(deposit) and not reading.years.has(word.span) {
      is_left_out = reading.left_out.has(word.span)
      mentions.push(Mention { span: word.span, deposit, is_left_out })
    }
  }

  mentions
}

pub fn Findings.deposit_at(self, caret: Size) -> Size? {
  @mentions.last_where(mention => mention.span.touches(caret))?.deposit
}

pub fn Findings.sentence_at(self, caret: Size) -> Size? {
  @sentences.find_where(sentence => sentence.span.touches(caret))
}

spec fn starts_italics(sentences: [Sentence], offset: Int) -> Bool {
  any sentence in sentences {
    any span in sentence.reading.italics() { span.start == offset }
  }
}

// Where the next phrase or number in italics starts, or else the first.
pub fn Findings.next_italics(self, caret: Size) -> Size? {
  claim if result is some(next) { starts_italics(@sentences, next) }

  // None is passed over on the way there, even when that wraps round.
  claim every sentence in @sentences {
    every span in sentence.reading.italics() {
      result is some(next)
        and if span.start > caret {
          caret < next <= span.start
        } else {
          next > caret or next <= span.start
        }
    }
  }

  starts = @sentences.flat_map(sentence => sentence.reading.italics()).map(span => span.start)
  starts.filter(start => start > caret).min() else starts.min()
}

// The sentences in any contradiction, each once, in the order of the chains.
pub fn Findings.disputed_sentences(self) -> Set<Size> {
  Set.of(@contradictions.flat_map(found => found.steps.map(step => step.relation.sentence)))
}

// A step of a chain in short, such as "9 over 14".
pub fn Findings.summary(self, step: Step) -> Text {
  sign = if step.relation.is_same { "=" } else { "over" }
  "{@numbers[step.from]} {sign} {@numbers[step.to]}"
}

// A standing is doubtful if it needs a statement that's part of a contradiction.
pub data Verdict { standing: Standing, is_doubtful: Bool }

// What's known of each deposit, as seen from this one.
pub fn Findings.verdicts(self, deposit: Size) -> List<Verdict> {
  claim result.size == @site.deposit_count()
  claim every other, verdict in result {
    verdict.standing == order.standing_of(@site.relations, other, deposit)
  }

  // An order is doubtful just when no chain gives it without a statement from a contradiction.
  spec sound = outside(@site.relations, @contradictions)
  claim every other, verdict in result {
    verdict.is_doubtful == match verdict.standing {
      :younger => not lies_over(sound, other, deposit)
      :older => not lies_over(sound, deposit, other)
      else => false
    }
  }

  stated = order.standings(@site, deposit)
  firm = order.standings(@undisputed, deposit)
  prove every other in 0..stated.size {
    (lies_over(@site.relations, other, deposit) or not lies_over(sound, other, deposit))
      and (lies_over(@site.relations, deposit, other) or not lies_over(sound, deposit, other))
  } by {
    // Fewer statements can't give a new order, either way round.
    order.lies_over_survives(sound, @site.relations, other, deposit)
    order.lies_over_survives(sound, @site.relations, deposit, other)
  }

  List.filled_by(stated.size, other => Verdict {
    standing: stated[other],
    is_doubtful: stated[other] is :older | :younger and stated[other] != firm[other],
  })
}
