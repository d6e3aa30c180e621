import test_tabs { css, open_tab }
import ./helpers/player { play, read_on, send, wait_for_the_knock }
import ./helpers/samples { loving_letters }
import ./helpers/saves { open_old_game, play_old_game }
import ./helpers/screen { figures }
import ./promises { Pledge, Promise }
import ./standing { Marks, Standing }

fn owing(now: Standing, pledges: List<Pledge>) -> Account {
  promises = pledges.map(pledge => Promise { pledge, letter: 0, words: "I will" })
  Account { standing: now, promises }
}

fn when_fond(trust: Marks, pledges: List<Pledge>) -> Outlook {
  of(owing(Standing { debt: 12, trust, fondness: 8 }, pledges), 8)
}

test when_fond {
  4, []                 => :ruin
  5, []                 => :romance
  5, [:manners]         => :romance
  5, [:money]           => :ruin
  6, [:money]           => :forgiveness
  6, [:money, :company] => :romance
  7, [:money]           => :romance
}

fn on_last_bill(debt: Int, trust: Marks, fondness: Marks, pledges: List<Pledge>) -> Outlook {
  of(owing(Standing { debt, trust, fondness }, pledges), 9)
}

test on_last_bill {
  15, 7, 0, [:money]             => :ruin
  14, 7, 0, [:money]             => :forgiveness_if_paid
  11, 7, 0, [:money]             => :forgiveness_if_paid
  10, 7, 0, [:money]             => :forgiveness
  0, 1, 0, [:money]              => :forgiveness
  14, 7, 0, [:manners, :company] => :forgiveness
  12, 5, 8, [:money]             => :ruin
  12, 6, 8, [:money]             => :forgiveness_if_paid
  12, 6, 8, [:money, :company]   => :romance
  14, 7, 8, [:money]             => :romance
}

test "the outlook is romance once he's fond and trusting enough" with test_tabs {
  tab = open_tab("/")
  play(tab, loving_letters[..6])
  expect tab.has_text(css(".outlook"), "romance")
}

test "the outlook isn't romance when a loving word would strain a promise and end in ruin"
    with test_tabs {
  set_time_limit(2m)
  tab = play_old_game([
    "I am so sorry",
    "please accept two pounds enclosed",
    "I regret this delay",
    "take the spoons and the kettle",
    "I beg your pardon for everything",
    "here is two pounds",
    "two pounds a week",
    "come after dark and stay to supper",
    "you are the one thing I hope for",
  ])
  expect tab.is_visible(css("[aria-label='Trust: 5 of 10']"))
  expect tab.is_visible(css("[aria-label='Fondness: 8 of 10']"))
  expect tab.texts(css(".promises strong")) == ["to pay"]
  outlook = tab.texts(css(".outlook"))

  send(tab, 9, "I love you")
  read_on(tab, button: "Wait for the knock")
  expect tab.texts(css("#heading")) == ["Ruin"]
  expect outlook == ["This is drifting toward ruin. Owe less, or win him over."]
}

test "the ledger sets no condition if a plea would be forgiven even with the promise strained"
    with test_tabs {
  tab = open_old_game([
    "I will pay",
    "please accept two pounds enclosed",
    "you will have every penny by Easter",
    "take the spoons and the kettle",
    "I will settle up with the firm on Monday",
    "here is two pounds have mercy",
    "I promise you two pounds a week",
    "I have the money and it is enclosed",
    "I swear to pay everything",
  ])
  expect figures(tab) == ("£9", 10, 0)
  expect tab.texts(css(".outlook")) == ["This is drifting toward forgiveness."]
  send(tab, 9, "forgive the debt")
  expect tab.texts(css(".entries li")).has("Trust −2")
  expect wait_for_the_knock(tab) == "Forgiveness" and figures(tab) == ("£9", 8, 2)
}
