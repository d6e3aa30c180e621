import ./promises { Pledge, Promise }
import ./standing { Marks, Standing }

fn owing(now: Standing, pledges: List<Pledge>) -> Account {
  promises = pledges.map(pledge => Promise { pledge, letter: 0, words: "I will" })
  Account { standing: now, promises }
}

fn when_fond(trust: Marks, pledges: List<Pledge>) -> Outlook {
  of(owing(Standing { debt: 12, trust, fondness: 8 }, pledges), 8)
}

test when_fond {
  4, []                 => :ruin
  5, []                 => :romance
  5, [:manners]         => :romance
  5, [:money]           => :ruin
  6, [:money]           => :forgiveness
  6, [:money, :company] => :romance
  7, [:money]           => :romance
}

fn on_last_bill(debt: Int, trust: Marks, fondness: Marks, pledges: List<Pledge>) -> Outlook {
  of(owing(Standing { debt, trust, fondness }, pledges), 9)
}

test on_last_bill {
  15, 7, 0, [:money]             => :ruin
  14, 7, 0, [:money]             => :forgiveness_if_paid
  11, 7, 0, [:money]             => :forgiveness_if_paid
  10, 7, 0, [:money]             => :forgiveness
  0, 1, 0, [:money]              => :forgiveness
  14, 7, 0, [:manners, :company] => :forgiveness
  12, 5, 8, [:money]             => :ruin
  12, 6, 8, [:money]             => :forgiveness_if_paid
  12, 6, 8, [:money, :company]   => :romance
  14, 7, 8, [:money]             => :romance
}
