const to_pay = Promise { pledge: :money, letter: 0, words: "I will pay" }
const to_walk = Promise { pledge: :company, letter: 2, words: "come" }

test pledge_made_by {
  :apology    => :manners
  :promise    => :money
  :payment    => none
  :plea       => none
  :invitation => :company
  :endearment => none
  :insult     => none
}

test effect {
  :money, :kept       => Effect { debt: 0, trust: 2, fondness: 0 }
  :money, :strained   => Effect { debt: 0, trust: -2, fondness: 0 }
  :money, :broken     => Effect { debt: 0, trust: -3, fondness: 0 }
  :manners, :kept     => Effect { debt: 0, trust: 1, fondness: 0 }
  :manners, :strained => Effect { debt: 0, trust: -1, fondness: 0 }
  :manners, :broken   => Effect { debt: 0, trust: -2, fondness: 0 }
  :company, :kept     => Effect { debt: 0, trust: 1, fondness: 1 }
  :company, :strained => Effect { debt: 0, trust: 0, fondness: -2 }
  :company, :broken   => Effect { debt: 0, trust: 0, fondness: -3 }
}

test "one letter can keep one promise and strain another" {
  weighed = weigh([to_pay, to_walk], :endearment, 3)
  expect weighed.map(weighing => weighing.verdict) == [:strained, :kept]
  expect still_open([to_pay, to_walk], :endearment, 3, "I have you") == [to_pay]
}

test "an insult breaks every promise" {
  expect weigh([to_pay, to_walk], :insult, 3).all(weighing => weighing.verdict == :broken)
  expect still_open([to_pay, to_walk], :insult, 3, "enough") == []
}

test "a promise that's repeated is strained, and keeps its first words" {
  expect weigh([to_pay], :promise, 2) == [Weighing { promise: to_pay, verdict: :strained }]
  expect still_open([to_pay], :promise, 2, "by Easter") == [to_pay]
}

test "a second invitation makes good the first, and takes its place" {
  expect still_open([to_walk], :invitation, 4, "dinner")
    == [Promise { pledge: :company, letter: 4, words: "dinner" }]
}

test "a plea strains a promise to pay on the tenth bill alone, and leaves it open" {
  expect weigh([to_pay], :plea, each(0..9))[0].verdict == :standing
  expect weigh([to_pay], :plea, 9)[0].verdict == :strained
  expect still_open([to_pay], :plea, 9, "forgive") == [to_pay]
}
