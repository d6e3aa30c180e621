// The promises that letters make, and how the clerk weighs later letters against them.
import ./bill { Meaning }
import ./bills
import ./standing { Effect }

pub table Pledge | label: Str {
  money          | "to pay"
  manners        | "to mend your ways"
  company        | "to keep him company"
}

// `letter` is the position of the letter that made the promise, and `words` are what it said.
pub data Promise { pledge: Pledge, letter: Int, words: Text }

pub type Verdict = kept | standing | strained | broken

pub data Weighing { promise: Promise, verdict: Verdict }

pub table pledge_made_by(meaning: Meaning) -> Pledge? {
  :promise                                    => :money
  :apology                                    => :manners
  :invitation                                 => :company
  :payment or :plea or :endearment or :insult => none
}

// A plea for time is no use on the last bill, since there's no later letter to pay with.
pub table verdict(pledge: Pledge, meaning: Meaning, is_last: Bool) -> Verdict {
  _        | :insult                                | _    => :broken
  :money   | :payment                               | _    => :kept
  :money   | :plea                                  | true => :strained
  :money   | :apology or :plea                      | _    => :standing
  :money   | :promise or :invitation or :endearment | _    => :strained
  :manners | :payment                               | _    => :kept
  :manners | :apology                               | _    => :strained
  :manners | _                                      | _    => :standing
  :company | :invitation or :endearment             | _    => :kept
  :company | :plea                                  | _    => :strained
  :company | _                                      | _    => :standing
}

// These three settle every verdict, since a promise that they don't touch is left standing.
claim every pledge: Pledge {
  every meaning: Meaning {
    every is_last: Bool {
      (verdict(pledge, meaning, is_last) == :broken) == (meaning == :insult)
    }
  }
}

claim every meaning: Meaning {
  every is_last: Bool {
    (verdict(:money, meaning, is_last) == :kept) == (meaning == :payment)
      and (verdict(:manners, meaning, is_last) == :kept) == (meaning == :payment)
      and (verdict(:company, meaning, is_last) == :kept) == (meaning is :invitation | :endearment)
  }
}

claim every meaning: Meaning {
  every is_last: Bool {
    (verdict(:money, meaning, is_last) == :strained)
        == (meaning is :promise | :invitation | :endearment or (is_last and meaning == :plea))
      and (verdict(:manners, meaning, is_last) == :strained) == (meaning == :apology)
      and (verdict(:company, meaning, is_last) == :strained) == (meaning == :plea)
  }
}

// No promise is a trap: some letter keeps it, and paying is never held against you.
claim every pledge: Pledge {
  every is_last: Bool {
    verdict(pledge, :payment, is_last) is :kept | :standing
      and any meaning: Meaning { verdict(pledge, meaning, is_last) == :kept }
  }
}

pub table effect(pledge: Pledge, verdict_given: Verdict) -> Effect {
  _        | :standing => Effect {}
  :money   | :kept     => Effect { trust: 2 }
  :money   | :strained => Effect { trust: -2 }
  :money   | :broken   => Effect { trust: -3 }
  :manners | :kept     => Effect { trust: 1 }
  :manners | :strained => Effect { trust: -1 }
  :manners | :broken   => Effect { trust: -2 }
  :company | :kept     => Effect { trust: 1, fondness: 1 }
  :company | :strained => Effect { fondness: -2 }
  :company | :broken   => Effect { fondness: -3 }
}

// Keeping your word never costs you, and going back on it never pays.
claim every pledge: Pledge {
  effect(pledge, :kept).is_gain()
    and effect(pledge, :strained).is_loss()
    and effect(pledge, :broken).is_loss()
}

// One that's left standing changes nothing, and breaking one is never cheaper than straining it.
claim every pledge: Pledge {
  effect(pledge, :standing) == Effect { debt: 0, trust: 0, fondness: 0 }
    and effect(pledge, :broken).trust <= effect(pledge, :strained).trust
    and effect(pledge, :broken).fondness <= effect(pledge, :strained).fondness
}

// There's no fee that the small print doesn't mention.
claim every pledge: Pledge {
  every verdict_given: Verdict { effect(pledge, verdict_given).debt == 0 }
}

pub fn Verdict.is_lapse(self) -> Bool { self is :strained | :broken }

pub fn weigh(open: [Promise], meaning: Meaning, letter: Int) -> List<Weighing> {
  is_last = bills.is_last(letter)
  open.map(promise => Weighing { promise, verdict: verdict(promise.pledge, meaning, is_last) })
}

// The promises that are open after a letter. One that's repeated still dates from the first time.
pub fn still_open(open: [Promise], meaning: Meaning, letter: Int, words: Str) -> List<Promise> {
  // The clerk forgets no promise until it's kept or broken.
  claim every promise in open {
    verdict(promise.pledge, meaning, letter == 9) is :kept | :broken or result.has(promise)
  }

  // He holds the player to nothing else, apart from what this letter promises.
  claim every promise in result {
    (open.has(promise) and verdict(promise.pledge, meaning, letter == 9) is :standing | :strained)
      or (pledge_made_by(meaning) == promise.pledge
        and promise.letter == letter
        and promise.words == words)
  }

  claim if pledge_made_by(meaning) is some(made) {
    any promise in result { promise.pledge == made }
  }

  // A pledge isn't held twice, so one letter is never rewarded or punished twice for it.
  claim if open.all_distinct(promise => promise.pledge) {
    result.all_distinct(promise => promise.pledge)
  }

  is_last = bills.is_last(letter)
  var left =
    open.filter(promise => verdict(promise.pledge, meaning, is_last) is :standing | :strained)
  if pledge_made_by(meaning) is some(pledge) and not left.any(promise => promise.pledge == pledge) {
    left.push(Promise { pledge, letter, words })
  }

  left
}
