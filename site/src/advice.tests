import ./bills
import ./early_bills { reminder }
import ./promises { Pledge, Promise }
import ./sheet { Line }
import ./standing { Marks, Standing }

fn on_first_bill(pleats: List<Line>) -> WayForward {
  way_forward(reminder, Fold { pleats }, reminder.solutions())
}

test on_first_bill {
  []                                   => :begin
  [:row(99)]                           => :begin
  [:column(0)]                         => :keep_folding
  [:column(0), :row(99), :column(0)]   => :keep_folding
  [:column(0), :row(4)]                => :no_reply
  [:column(2), :column(1), :column(0)] => :no_words
}

test "hints spell out a sentence with the meaning that was asked for, a phrase at a time" {
  bill = bills.all[each(0..bills.all.size)]
  for meaning in bill.meanings() {
    var hint = next_hint(bill, meaning, none) else panic("there's no hint")
    expect hint.phrases.size == 1
    while not hint.is_whole {
      next = next_hint(bill, meaning, hint) else panic("the hints ran out")
      expect next.phrases[..next.phrases.size - 1] == hint.phrases
      hint = next
    }

    // The player pleats each line that has no ring in it.
    ringed = hint.phrases.flat_map(phrase => [Line.row(phrase.row), Line.column(phrase.column)])
    fold = Fold { pleats: bill.sheet.lines().filter(line => not ringed.has(line)) }
    expect bill.reading(fold)?.meaning == meaning
    expect hint.text() == "Try: {bill.sheet.message(fold)}"
  }
}

fn owing(now: Standing, pledges: List<Pledge>) -> Account {
  promises = pledges.map(pledge => Promise { pledge, letter: 0, words: "I will" })
  Account { standing: now, promises }
}

fn when_fond(trust: Marks, pledges: List<Pledge>) -> Outlook {
  outlook(owing(Standing { debt: 12, trust, fondness: 8 }, pledges), 8)
}

test when_fond {
  4, []                 => :ruin
  5, []                 => :romance
  5, [:manners]         => :romance
  5, [:money]           => :ruin
  6, [:money]           => :forgiveness
  6, [:money, :company] => :romance
  7, [:money]           => :romance
}

fn on_last_bill(debt: Int, trust: Marks, fondness: Marks, pledges: List<Pledge>) -> Outlook {
  outlook(owing(Standing { debt, trust, fondness }, pledges), 9)
}

test on_last_bill {
  15, 7, 0, [:money]             => :ruin
  14, 7, 0, [:money]             => :forgiveness_if_paid
  11, 7, 0, [:money]             => :forgiveness_if_paid
  10, 7, 0, [:money]             => :forgiveness
  0, 1, 0, [:money]              => :forgiveness
  14, 7, 0, [:manners, :company] => :forgiveness
  12, 5, 8, [:money]             => :ruin
  12, 6, 8, [:money]             => :forgiveness_if_paid
  12, 6, 8, [:money, :company]   => :romance
  14, 7, 8, [:money]             => :romance
}
