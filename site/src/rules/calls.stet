// What each dancer is told to do. The calls are read off the plait that the plan's dance weaves.
import ./green { Dancer, Troupe }
import ./plait { Crossing, Plait }
import ./plan { Part, Plan }

pub type Call = outside(Dancer) | inside(Dancer)

// One dancer's passings in one part.
pub data Verse { part: Part, calls: List<Call> }

// There's a card for each dancer.
pub data Sheet { plait: Frozen<Plait>, cards: List<List<Verse>> }

pub fn Sheet.new(plan: Plan, troupe: Troupe) -> Sheet {
  claim result.plait == plan.score(troupe).green().plait and result.cards.size == troupe.size
  claim every dancer, card in result.cards { is_her_card(card, dancer, plan, result.plait) }

  plait = copy plan.score(troupe).green().plait
  Sheet { plait, cards: List.filled_by(troupe.size, dancer => card_for(dancer, plan, plait)) }
}

// It has each part with a call for each row, and they're just her crossings, in order.
spec fn is_her_card(card: [Verse], dancer: Dancer, plan: Plan, plait: Plait) -> Bool {
  hers = plait.crossings.filter(crossing => crossing.holds(dancer))
  calls = card.flat_map(verse => verse.calls)
  card.map(verse => verse.part) == plan.parts
    and (every verse in card { verse.calls.size == verse.part.rows })
    and calls.size == hers.size
    and every at, call in calls {
      match call {
        :outside(other) => hers[at].over == dancer and hers[at].under == other
        :inside(other) => hers[at].under == dancer and hers[at].over == other
      }
    }
}

fn card_for(dancer: Dancer, plan: Plan, plait: Plait) -> List<Verse> {
  claim is_her_card(result, dancer, plan, plait)

  calls = plait.crossings.filter(it => it.holds(dancer)).map(it => call_for(dancer, it))
  if calls.size != plan.rows() { panic("a dancer didn't pass once in each row") }

  var card = List<Verse>(), done = 0
  for at, part in plan.parts {
    invariant done == plan.parts[..at].sum(it => it.rows)
    invariant card.flat_map(verse => verse.calls) == calls[..done]

    card.push(Verse { part, calls: calls[done..done + part.rows] })
    done += part.rows
  }

  card
}

fn call_for(dancer: Dancer, crossing: Crossing) -> Call {
  if crossing.over == dancer { :outside(crossing.under) } else { :inside(crossing.over) }
}
