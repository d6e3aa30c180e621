import ./bills
import ./early_bills { reminder }
import ./helpers/games { fold_on, old_game_bills }

const promised = Account { promises: [Promise { pledge: :money, letter: 0, words: "I will pay" }] }

fn answer(account: Account, letter: Int, sentence: Str) -> Exchange {
  bill = bills.chosen(letter, :ordinary)
  account.receive(letter, bill, fold_on(bill, sentence)) else panic("not understood")
}

expect Account {}.receive(0, reminder, fold_on(reminder, "I not so")) is none

test effect {
  :apology    => Effect { debt: 1, trust: 1, fondness: 1 }
  :promise    => Effect { debt: 1, trust: 1, fondness: 0 }
  :payment    => Effect { debt: -2, trust: 0, fondness: 0 }
  :plea       => Effect { debt: 0, trust: 0, fondness: 1 }
  :invitation => Effect { debt: 1, trust: 0, fondness: 2 }
  :endearment => Effect { debt: 1, trust: 0, fondness: 2 }
  :insult     => Effect { debt: 2, trust: -1, fondness: -1 }
}

test "the pencil on each bill moves his regard, and never the debt" {
  backs = old_game_bills.map(bill => bill.back.effect)
  expect backs.map(back => back.trust) == [0, 0, -2, -2, 0, 1, 0, -2, 1, 0]
  expect backs.map(back => back.fondness) == [1, -2, 0, 0, 1, 0, 1, -1, 0, 1]
  expect bills.all.all(bill => bill.back.effect.debt == 0)
}

test "a payment that was promised earns more than one that wasn't" {
  expect answer(Account {}, 1, "please accept two pounds enclosed").after.standing
    == Standing { debt: 10, trust: 3, fondness: 0 }
  expect answer(promised, 1, "please accept two pounds enclosed").after
    == Account { standing: Standing { debt: 10, trust: 5, fondness: 0 } }
}

test "one pleat too many shows the clerk the bet on the back" {
  light = answer(Account {}, 2, "you will have every penny by Easter")
  expect light.unfolding is none and light.after.standing.trust == 4
  thick = answer(Account {}, 2, "you will have every penny")
  expect thick.unfolding == :sprang_open and thick.after.standing.trust == 2
}

test "a strained promise makes him unfold a letter that would have stayed shut" {
  expect answer(Account {}, 1, "your letter is a lovely thing").unfolding is none
  exchange = answer(promised, 1, "your letter is a lovely thing")
  expect exchange.unfolding == :suspected
  expect exchange.after.standing == Standing { debt: 13, trust: 1, fondness: 0 }
}
