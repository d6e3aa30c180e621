import ./clerk { Account }
import ./standing { Standing }

const solutions = bills.all.map(bill => bill.solutions())

test "in any game, the entries in a reply's margin are what changed in the ledger" (
  picks: [u8; 10],
) {
  var account = Account {}
  for letter, pick in picks {
    fold = solutions[letter][Int(pick) % solutions[letter].size].fold
    exchange = account.receive(letter, bills.all[letter], fold) else panic("not understood")
    paragraphs = reply_to(exchange).paragraphs
    expect account.standing.after(paragraphs.map(paragraph => paragraph.effect))
      == exchange.after.standing

    // He quotes each promise that the letter keeps, strains or breaks.
    for weighing in exchange.weighings {
      quoted = "“{weighing.promise.words}”"
      expect weighing.verdict == :standing
        or paragraphs.any(paragraph => paragraph.words.contains(quoted))
    }

    account = exchange.after
  }
}

test "his greeting warms with fondness, and not with trust alone" {
  (trust, fondness, greeting) =
    each((9, 1, "Dear Account 417,"), (4, 9, "My dear 417,"), (5, 8, "Dearest 417,"))
  exchange = Account {}.receive(0, bills.all[0], solutions[0][0].fold) else panic("not understood")
  after = Account { standing: Standing { trust, fondness } }
  expect reply_to(Exchange { ..exchange, after }).greeting == greeting
}
