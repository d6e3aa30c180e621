import test_tabs { css, open_tab }
import ./bill { Kind }
import ./correspondence { restore }
import ./helpers/games { new_game, old_game_bills }
import ./helpers/player { forecast_for, mail_and_read_on, play, start_over_and_confirm }
import ./helpers/samples { good_letters, honest_letters, loving_letters, sworn_letters }
import ./helpers/saves { open_old_game, open_save }
import ./helpers/screen { bill_in_dialog, figures, title_on_desk }

// The page wrote these two before bills could vary, after the good letters and the loving ones.
const old_save: Str = embed "golden/old_save.json"
const old_finished_save: Str = embed "golden/old_finished_save.json"

test "an old game keeps the threats, and the next game doesn't" with test_tabs {
  tab = open_save(old_save)
  expect tab.count(css(".damage")) == 0 and title_on_desk(tab) == "FINAL DEMAND"
  play(tab, ["I will settle up with the firm on Monday"], from: 4)
  tab.reload()
  expect tab.count(css(".damage")) == 0 and title_on_desk(tab) == "STOPPAGE OF COAL"

  start_over_and_confirm(tab)
  play(tab, good_letters)
  expect title_on_desk(tab) == "SEASONAL THANKS"
}

test "a finished old game opens with the same letters and the same ending" with test_tabs {
  tab = open_save(old_finished_save)
  expect tab.count(css(".damage")) == 0 and tab.texts(css("#heading")) == ["Romance"]
  expect tab.texts(css(".collected span")) == loving_letters
  expect tab.texts(css(".collected cite")) == old_game_bills.map(bill => bill.title)
}

test "an old save with no letters is a new game" with test_tabs {
  tab = open_save(`{"folds":[],"replies_read":0}`)
  play(tab, good_letters)
  expect title_on_desk(tab) == "SEASONAL THANKS"
}

test "an old save follows the new rules if it has no letter to keep" {
  var sent = restore(each(List<Mailed>(), [Mailed {}]))
  for letter, mailed in new_game(good_letters).letters { expect sent.mail(letter, mailed.fold()) }

  expect sent.due()?.kind == :courtesy
}

test "the forecast never says what will come in an old game" with test_tabs {
  set_time_limit(2m)
  tab = open_old_game(honest_letters[..3])
  for letter in 3..10 {
    expect not forecast_for(tab, letter, honest_letters[letter]).contains("Next will come")
    mail_and_read_on(tab, letter)
  }
}

test "a finished game is judged again as it's opened" with test_tabs {
  tab = open_old_game(sworn_letters + ["forgive the debt"])
  expect tab.texts(css("#heading")) == ["Ruin"] and figures(tab) == ("£14", 5, 9)
}

test "a letter that has lost its kind isn't taken for one on the threat" {
  var letters = new_game(good_letters + ["pay this Christmas"]).letters
  letters[4].kind = none
  expect restore(letters).letters == letters[..4]
}

// The page wrote these two before payments were thanked. It answered the fourth letter, a payment,
// with the Final Demand, and in the finished game it answered the eighth with the summons.
const unthanked_save: Str = embed "golden/unthanked_save.json"
const unthanked_finished_save: Str = embed "golden/unthanked_finished_save.json"

test "a threat that has already come for a payment stays, and so does the answer to it"
    with test_tabs {
  tab = open_save(unthanked_save)
  expect tab.count(css(".damage")) == 0 and title_on_desk(tab) == "FINAL DEMAND"
  expect tab.stored(:local, "correspondence") == unthanked_save
  play(tab, ["I beg you"], from: 4)
  tab.reload()
  expect tab.count(css(".damage")) == 0 and title_on_desk(tab) == "STOPPAGE OF COAL"
  tab.click("Letter 5: I beg you")
  expect bill_in_dialog(tab) == ("FINAL DEMAND", "I beg you")
}

test "a game that was begun before payments were thanked has its next one thanked" with test_tabs {
  (tab, other) = (open_save(unthanked_save), open_tab("/"))
  play(tab, ["I beg you", "your letters make good kindling", "the swans never stop"], from: 4)
  expect forecast_for(tab, 7, "I have the money and it is enclosed")
    .ends_with(" Next will come a courtesy.")
  mail_and_read_on(tab, 7)
  tab.reload()
  for shown in [tab, other] {
    expect shown.count(css(".damage")) == 0 and title_on_desk(shown) == "OFFER OF A NEW LOAN"
  }
}

test "a finished game whose payments weren't thanked keeps its bills and its ending"
    with test_tabs {
  tab = open_save(unthanked_finished_save)
  expect tab.count(css(".damage")) == 0 and tab.texts(css("#heading")) == ["Ruin"]
  expect figures(tab) == ("£12", 5, 1)
  expect tab.texts(css(".collected cite")) == old_game_bills.map(bill => bill.title)
}

test "after a payment, a letter is restored only on the bill that the payment's own rule brought" {
  var letters = new_game(["I will not pay"] + good_letters[1..] + ["pay this Christmas"]).letters
  (has_payment_rule, kind) = (each(true, false), each(Kind.courtesy, Kind.threat))
  for edit mailed in letters { mailed.has_payment_rule = has_payment_rule }
  letters[4].kind = kind
  kept = if has_payment_rule == (kind == :courtesy) { 5 } else { 4 }
  expect restore(letters).letters == letters[..kept]
}
