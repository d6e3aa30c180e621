import ./early_bills { reminder, second_notice }
import ./helpers/games { fold_on, new_game, old_game }
import ./helpers/samples { faithless_letters, honest_letters, loving_letters, vouched_letters }
import ./late_bills { closing }
import ./standing { Standing }

fn standings(sent: Correspondence) -> List<Standing> {
  sent.exchanges.map(exchange => exchange.after.standing)
}

test "keeping your word leads to forgiveness" {
  sent = old_game(honest_letters)
  expect standings(sent).map(now => now.debt) == [13, 11, 12, 10, 11, 9, 10, 8, 9, 9]
  expect standings(sent).map(now => now.trust) == [4, 6, 7, 9, 10, 10, 10, 10, 10, 10]
  expect sent.ending() == :forgiveness
}

test "courting him, and keeping your word, leads to romance" {
  sent = old_game(loving_letters)
  expect standings(sent).map(now => now.fondness) == [0, 0, 1, 3, 5, 8, 8, 8, 10, 10]
  expect standings(sent).map(now => now.trust) == [4, 6, 5, 5, 5, 6, 7, 10, 10, 10]
  expect sent.ending() == :romance
}

test "breaking your word leads to ruin, whatever the last letter says" {
  expect old_game(faithless_letters).ending() == :ruin
}

test "nonsense, a letter out of turn and an eleventh letter are all refused" {
  var sent = Correspondence()
  expect not sent.mail(0, Fold {})
  expect not sent.mail(1, fold_on(second_notice, "two pounds"))
  expect sent.mail(0, fold_on(reminder, "sorry")) and not sent.mail(0, fold_on(reminder, "sorry"))

  var finished = old_game(honest_letters)
  expect not finished.mail(10, fold_on(closing, "goodbye"))
}

test "a saved game is restored up to the first letter that couldn't have been mailed" {
  sent = old_game(loving_letters)
  expect restore(sent.letters) == sent
  expect restore([sent.letters[0], Mailed {}, sent.letters[2]]).letters == [sent.letters[0]]
}

test "the last letter decides between romance and forgiveness" {
  (last, earned) =
    each(("run away with me", Ending.romance), ("forgive the debt", Ending.forgiveness))
  var letters = copy loving_letters
  letters[9] = last
  expect old_game(letters).ending() == earned
}

test "an empty save is a new game, and one with eleven letters keeps ten" {
  expect restore([]) == Correspondence()
  sent = old_game(honest_letters)
  expect restore(sent.letters + [sent.letters[9]]) == sent
}

test "a letter isn't restored on another bill, even if its pleats make a sentence there" {
  var letters = new_game(vouched_letters + ["pay this Christmas"]).letters
  expect bills.chosen(4, :threat).sheet.message(letters[4].fold()) == "your pardon"
  expect restore(letters).letters == letters

  // Neither an insult nor an old game would have brought the courtesy.
  if each(true, false) {
    letters[0].pleats = fold_on(reminder, "I will not pay").pleats
  } else {
    for edit mailed in letters[..4] { mailed.kind = none }
  }

  expect restore(letters).letters == letters[..4]
  expect restore(letters).due()?.title == "Final Demand"
}
