import ./bills
import ./promises { Pledge, Promise }
import ./sheet { Line }
import ./standing { Marks, Standing }

fn on_first_bill(pleats: List<Line>) -> WayForward {
  way_forward(bills.all[0], Fold { pleats }, bills.all[0].solutions())
}

test on_first_bill {
  []                                   => :begin
  [:row(99)]                           => :begin
  [:column(0)]                         => :keep_folding
  [:column(0), :row(99), :column(0)]   => :keep_folding
  [:column(0), :row(4)]                => :no_reply
  [:column(2), :column(1), :column(0)] => :no_words
}

test "hints spell out a sentence with the meaning that was asked for, a phrase at a time" {
  bill = bills.all[each(0..bills.all.size)]
  for meaning in bill.meanings() {
    var hint = next_hint(bill, meaning, none) else panic("there's no hint")
    expect hint.phrases.size == 1
    while not hint.is_whole {
      next = next_hint(bill, meaning, hint) else panic("the hints ran out")
      expect next.phrases[..next.phrases.size - 1] == hint.phrases
      hint = next
    }

    // The player pleats each line that has no ring in it.
    ringed = hint.phrases.flat_map(phrase => [Line.row(phrase.row), Line.column(phrase.column)])
    fold = Fold { pleats: bill.sheet.lines().filter(line => not ringed.has(line)) }
    expect bill.reading(fold)?.meaning == meaning
    expect hint.text() == "Try: {bill.sheet.message(fold)}"
  }
}

fn when_fond(trust: Marks, pledges: List<Pledge>) -> Ending {
  outlook(Account {
    standing: Standing { debt: 12, trust, fondness: 8 },
    promises: pledges.map(pledge => Promise { pledge, letter: 0, words: "I will" }),
  })
}

test when_fond {
  4, []                 => :ruin
  5, []                 => :romance
  5, [:manners]         => :romance
  5, [:money]           => :ruin
  6, [:money]           => :forgiveness
  6, [:money, :company] => :romance
  7, [:money]           => :romance
}
