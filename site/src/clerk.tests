import ./bills
import ./helpers { fold_for }

const promised = Account { promises: [Promise { pledge: :money, letter: 0, words: "I will pay" }] }

fn answer(account: Account, letter: Int, sentence: Str) -> Exchange {
  account.receive(letter, bills.all[letter], fold_for(letter, sentence))
    else panic("not understood")
}

expect Account {}.receive(0, bills.all[0], fold_for(0, "I not so")) is none

test "a payment that was promised earns more than one that wasn't" {
  expect answer(Account {}, 1, "please accept two pounds enclosed").after.standing
    == Standing { debt: 10, trust: 3, fondness: 0 }
  expect answer(promised, 1, "please accept two pounds enclosed").after
    == Account { standing: Standing { debt: 10, trust: 5, fondness: 0 } }
}

test "one pleat too many shows the clerk the bet on the back" {
  light = answer(Account {}, 2, "you will have every penny by Easter")
  expect light.unfolding is none and light.after.standing.trust == 4
  thick = answer(Account {}, 2, "you will have every penny")
  expect thick.unfolding == :sprang_open and thick.after.standing.trust == 2
}

test "a strained promise makes him unfold a letter that would have stayed shut" {
  expect answer(Account {}, 1, "your letter is a lovely thing").unfolding is none
  exchange = answer(promised, 1, "your letter is a lovely thing")
  expect exchange.unfolding == :suspected
  expect exchange.after.standing == Standing { debt: 13, trust: 1, fondness: 0 }
}
