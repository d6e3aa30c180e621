// Where ten letters lead.
import ./bill { Meaning }
import ./standing { Standing }

pub const fondness_for_romance = 8
pub const trust_for_romance = 5

pub type Ending = ruin | forgiveness | romance

pub fn decide(final: Standing, last_meaning: Meaning) -> Ending {
  // Romance takes both of them: his fondness and trust, and a last letter that asks for it.
  claim (result == :romance)
    == (final.fondness >= 8 and final.trust >= 5 and last_meaning is :invitation | :endearment)

  // Nobody is ruined over a debt that the clerk would vouch for, or forgiven one that he wouldn't.
  claim if result == :ruin { final.debt > final.trust * 2 }
  claim if result == :forgiveness { final.debt <= final.trust * 2 }

  if would_elope(final) and last_meaning is :invitation | :endearment { return :romance }
  if would_forgive(final) { :forgiveness } else { :ruin }
}

pub fn would_elope(now: Standing) -> Bool {
  now.fondness >= fondness_for_romance and now.trust >= trust_for_romance
}

pub fn would_forgive(now: Standing) -> Bool { now.debt <= now.vouched_for() }

// Owing less, or standing higher with him, never makes the ending worse.
pub proof fn doing_better_never_hurts(worse: Standing, better: Standing, last_meaning: Meaning) {
  require better.debt <= worse.debt, better.trust >= worse.trust, better.fondness >= worse.fondness

  claim if decide(worse, last_meaning) == :romance { decide(better, last_meaning) == :romance }
  claim if decide(better, last_meaning) == :ruin { decide(worse, last_meaning) == :ruin }
}
