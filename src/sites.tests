// Sites for tests.
import ./chains { Relation, Site }
import ./model { Fact }

// Each fact is a sentence of its own.
pub fn site_of(facts: [Fact]) -> Site {
  var relations = List<Relation>()
  for sentence, fact in facts {
    (upper, lower) = if fact.verb is :under {
      (fact.object, fact.subject)
    } else {
      (fact.subject, fact.object)
    }

    relations.push(Relation { upper, lower, is_same: fact.verb is :same, sentence })
  }

  Site.new(model.deposit_count, relations)
}

pub fn over(subject: model.Deposit, object: model.Deposit) -> Fact {
  Fact { subject, verb: :over, object }
}

pub fn same(subject: model.Deposit, object: model.Deposit) -> Fact {
  Fact { subject, verb: :same, object }
}
