import ./clerk { Account }
import ./helpers
import ./standing { Standing }

const solutions = bills.all.map(bill => bill.solutions())

test "in any game, the entries in a reply's margin are what changed in the ledger" (
  picks: [u8; 10],
) {
  var account = Account {}
  for letter, pick in picks {
    fold = solutions[letter][Int(pick) % solutions[letter].size].fold
    exchange = account.receive(letter, bills.all[letter], fold) else panic("not understood")
    paragraphs = reply_to(exchange).paragraphs
    expect account.standing.after(paragraphs.map(paragraph => paragraph.effect))
      == exchange.after.standing

    // He quotes each promise that the letter keeps, strains or breaks.
    for weighing in exchange.weighings {
      quoted = "“{weighing.promise.words}”"
      expect weighing.verdict == :standing
        or paragraphs.any(paragraph => paragraph.words.contains(quoted))
    }

    account = exchange.after
  }
}

test "his greeting warms with fondness, and not with trust alone" {
  (trust, fondness, greeting) =
    each((9, 1, "Dear Account 417,"), (4, 9, "My dear 417,"), (5, 8, "Dearest 417,"))
  exchange = Account {}.receive(0, bills.all[0], solutions[0][0].fold) else panic("not understood")
  after = Account { standing: Standing { trust, fondness } }
  expect reply_to(Exchange { ..exchange, after }).greeting == greeting
}

fn answer_to(bill_number: Int, sentence: Str) -> Text {
  letter = bill_number - 1
  exchange = Account {}.receive(letter, bills.all[letter], helpers.fold_for(letter, sentence))
    else panic("not understood")
  reply_to(exchange).paragraphs[0].words
}

test "a short sentence doesn't get the answer to a longer one" {
  (bill_number, short, long, remark) = each(
    (3, "you will have every penny", "you will have every penny by Easter", "Easter"),
    (3, "by Easter", "every penny by Easter", "penny"),
    (4, "enough", "Mr. Gall can whistle", "whistle"),
    (5, "I will", "I will settle up with the firm on Monday", "Monday"),
    (5, "on Monday at eight", "have dinner on Monday at eight", "dinner"),
    (6, "keep warm", "your letters keep me warm all winter", "letters"),
    (7, "I promise you", "I promise you two pounds a week", "two pounds"),
    (9, "I plead", "I hope for mercy", "So do I"),
  )
  expect answer_to(bill_number, long).contains(remark)
  expect not answer_to(bill_number, short).contains(remark)
}

expect answer_to(3, "you will have every penny by Easter")
  == "Every penny is a great many pennies. I have ringed Easter on the office calendar, though "
    + "something on account before then would help my case with Mr. Gall."
