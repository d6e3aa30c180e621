import ./clerk { Account }

const solutions = bills.all.map(bill => bill.solutions())

test "in any game, the entries in a reply's margin are what changed in the ledger" (
  picks: [u8; 10],
) {
  var account = Account {}
  for letter, pick in picks {
    fold = solutions[letter][Int(pick) % solutions[letter].size].fold
    exchange = account.receive(letter, bills.all[letter], fold) else panic("not understood")
    paragraphs = reply_to(exchange).paragraphs
    expect account.standing.after(paragraphs.map(paragraph => paragraph.effect))
      == exchange.after.standing

    // He quotes each promise that the letter keeps, strains or breaks.
    for weighing in exchange.weighings {
      quoted = "“{weighing.promise.words}”"
      expect weighing.verdict == :standing
        or paragraphs.any(paragraph => paragraph.words.contains(quoted))
    }

    account = exchange.after
  }
}
