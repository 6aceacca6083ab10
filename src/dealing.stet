// Deals an exam's versions in order. Each depends on the keys of all those before it, and nothing
// is saved, so marks are only right if MARK deals just as FINISH did. That's why both do it here.
must only panic explicitly

import ./exam { Exam, Letter }
import ./paper { Paper }

// A version that's ready to be dealt, on whichever thread the caller likes.
pub type Turn { source: read Exam, earlier_keys: [List<Letter>] }
  claim every key in @earlier_keys { key.size == @source.size() }

// What the later versions need to know of one that was dealt. Only Turn.deal can make it.
pub type Receipt { key: List<Letter> }

// Gives `take_turn` each version's turn. Only the receipts are kept, so only one version is in
// memory at a time.
pub fn each_version<E>(source: Exam, take_turn: fn(Turn) -> Receipt fails E) fails E {
  var keys = List<List<Letter>>()
  while keys.size < source.heading.versions {
    invariant every key in keys { key.size == source.size() }

    Receipt { key } = take_turn(Turn { source, earlier_keys: keys })
    keys.push(key)
  }
}

pub fn Turn.deal(self) -> (Paper, Receipt) {
  claim result.1.key.size == @source.size()

  dealt = paper.deal(@source, @earlier_keys)
  receipt = Receipt { key: dealt.key() }
  (dealt, receipt)
}
