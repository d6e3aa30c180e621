// The promises that letters make, and how the clerk weighs later letters against them.
import ./bill { Meaning }
import ./standing { Effect }

pub table Pledge | label: Str {
  money          | "to pay"
  manners        | "to mend your ways"
  company        | "to keep him company"
}

// `letter` is the position of the letter that made the promise, and `words` are what it said.
pub data Promise { pledge: Pledge, letter: Int, words: Text }

pub type Verdict = kept | standing | strained | broken

pub data Weighing { promise: Promise, verdict: Verdict }

pub table pledge_made_by(meaning: Meaning) -> Pledge? {
  :promise                                    => :money
  :apology                                    => :manners
  :invitation                                 => :company
  :payment or :plea or :endearment or :insult => none
}

pub table verdict(pledge: Pledge, meaning: Meaning) -> Verdict {
  _        | :insult                                => :broken
  :money   | :payment                               => :kept
  :money   | :apology or :plea                      => :standing
  :money   | :promise or :invitation or :endearment => :strained
  :manners | :payment                               => :kept
  :manners | :apology                               => :strained
  :manners | _                                      => :standing
  :company | :invitation or :endearment             => :kept
  :company | :plea                                  => :strained
  :company | _                                      => :standing
}

// These three settle every verdict, since a promise that they don't touch is left standing.
claim every pledge: Pledge {
  every meaning: Meaning {
    (verdict(pledge, meaning) == :broken) == (meaning == :insult)
  }
}

claim every meaning: Meaning {
  (verdict(:money, meaning) == :kept) == (meaning == :payment)
    and (verdict(:manners, meaning) == :kept) == (meaning == :payment)
    and (verdict(:company, meaning) == :kept) == (meaning is :invitation | :endearment)
}

claim every meaning: Meaning {
  (verdict(:money, meaning) == :strained) == (meaning is :promise | :invitation | :endearment)
    and (verdict(:manners, meaning) == :strained) == (meaning == :apology)
    and (verdict(:company, meaning) == :strained) == (meaning == :plea)
}

// No promise is a trap: some letter keeps it, and paying is never held against you.
claim every pledge: Pledge {
  verdict(pledge, :payment) is :kept | :standing
    and any meaning: Meaning { verdict(pledge, meaning) == :kept }
}

pub table effect(pledge: Pledge, outcome: Verdict) -> Effect {
  _        | :standing => Effect {}
  :money   | :kept     => Effect { trust: 2 }
  :money   | :strained => Effect { trust: -2 }
  :money   | :broken   => Effect { trust: -3 }
  :manners | :kept     => Effect { trust: 1 }
  :manners | :strained => Effect { trust: -1 }
  :manners | :broken   => Effect { trust: -2 }
  :company | :kept     => Effect { trust: 1, fondness: 1 }
  :company | :strained => Effect { fondness: -2 }
  :company | :broken   => Effect { fondness: -3 }
}

// Keeping your word never costs you, and going back on it never pays.
claim every pledge: Pledge {
  effect(pledge, :kept).is_gain()
    and effect(pledge, :strained).is_loss()
    and effect(pledge, :broken).is_loss()
}

// One that's left standing changes nothing, and breaking one is never cheaper than straining it.
claim every pledge: Pledge {
  effect(pledge, :standing) == Effect { debt: 0, trust: 0, fondness: 0 }
    and effect(pledge, :broken).trust <= effect(pledge, :strained).trust
    and effect(pledge, :broken).fondness <= effect(pledge, :strained).fondness
}

// There's no fee that the small print doesn't mention.
claim every pledge: Pledge {
  every outcome: Verdict { effect(pledge, outcome).debt == 0 }
}

pub fn Verdict.is_lapse(self) -> Bool { self is :strained | :broken }

pub fn weigh(open: [Promise], meaning: Meaning) -> List<Weighing> {
  open.map(promise => Weighing { promise, verdict: verdict(promise.pledge, meaning) })
}

// The promises that are open after a letter. One that's repeated still dates from the first time.
pub fn still_open(open: [Promise], meaning: Meaning, letter: Int, words: Str) -> List<Promise> {
  // The clerk forgets no promise until it's kept or broken.
  claim every promise in open {
    verdict(promise.pledge, meaning) is :kept | :broken or result.has(promise)
  }

  // He holds the player to nothing else, apart from what this letter promises.
  claim every promise in result {
    (open.has(promise) and verdict(promise.pledge, meaning) is :standing | :strained)
      or (pledge_made_by(meaning) == promise.pledge
        and promise.letter == letter
        and promise.words == words)
  }

  claim if pledge_made_by(meaning) is some(made) {
    any promise in result { promise.pledge == made }
  }

  // A pledge isn't held twice, so one letter is never rewarded or punished twice for it.
  claim if open.all_distinct(promise => promise.pledge) {
    result.all_distinct(promise => promise.pledge)
  }

  var left = open.filter(promise => verdict(promise.pledge, meaning) is :standing | :strained)
  if pledge_made_by(meaning) is some(pledge) and not left.any(promise => promise.pledge == pledge) {
    left.push(Promise { pledge, letter, words })
  }

  left
}
