import test_tabs { css, open_tab }
import ./correspondence { Correspondence }
import ./helpers/games { new_game }
import ./helpers/player { forecast_for, mail_and_read_on, play }
import ./helpers/released { released_folds }
import ./helpers/samples { good_letters, prompt_letters, tender_letters, vouched_letters }
import ./helpers/screen { bill_in_dialog, figures, title_on_desk }
import ./standing { Standing }

fn kinds(sent: Correspondence) -> List<Kind> { sent.exchanges.map(exchange => exchange.bill.kind) }

fn after(sentences: List<Text>) -> (Int, Int, Int, Text) {
  sent = new_game(sentences)
  Standing { debt, trust, fondness } = sent.account().standing
  (debt, trust, fondness, sent.due()?.title else "")
}

test "fondness of 6 brings the private note, and the pencil counts toward it" {
  var letters: List<Text> = tender_letters[..4]
  expect after(letters) == (13, 4, 6, "Our Christmas Hours")
  letters[1] = "two pounds enclosed"
  expect after(letters) == (13, 4, 5, "Final Demand")
}

test "owing just what he'd vouch for brings the courtesy, and a pound more brings the threat" {
  expect after(vouched_letters) is (12, 6, _, "Seasonal Thanks")
  expect after(["I will not pay"] + good_letters[1..] + ["will you meet me halfway"])
    is (11, 5, _, "Stoppage of Coal")
}

test "a payment brings the courtesy when the ledger wouldn't, and a plea doesn't" {
  letters = ["I will not pay"] + good_letters[1..3]
  expect after(letters + ["take the spoons and the kettle"]) is (11, 5, _, "Seasonal Thanks")
  expect after(letters + ["I have one chair left"]) is (13, 3, _, "Final Demand")
}

test "a strained promise brings the threat whatever the ledger says, but only once" {
  letters = prompt_letters[..5] + ["please give me more time", "I promise you two pounds a week"]
  expect after(letters) == (12, 9, 2, "Notice of Bailiffs")
  expect after(letters + ["I have the money and it is enclosed"]).3 == "Offer of a New Loan"
}

test "an insult brings the threat, even if it breaks no promise" {
  expect after(prompt_letters[..6] + ["the swans never stop"]) is (11, 9, _, "Notice of Bailiffs")
  expect after(tender_letters[..6] + ["the swans never stop"])
    is (_, _, 6..=10, "Notice of Bailiffs")
}

test "all eight alternatives can be reached" {
  (letters, kind) = each((prompt_letters, Kind.courtesy), (tender_letters, Kind.private_note))
  expect kinds(new_game(letters))[4..] == [kind, kind, :ordinary, kind, kind, :ordinary]
}

test "in any game, the bills follow the four rules, and the save opens as the same game" (
  picks: [u8; 10],
) {
  var sent = Correspondence(), earned = Kind.ordinary
  for letter, pick in picks {
    bill = sent.due() else panic("no bill is due")
    expect bill.kind == if [5, 6, 8, 9].has(letter + 1) { earned } else { :ordinary }
    folds = released_folds(letter, bill.kind)
    expect sent.mail(letter, folds[Int(pick) % folds.size])
    expect correspondence.restore(sent.letters) == sent

    last = sent.exchanges[letter]
    verdicts = last.weighings.map(weighing => weighing.verdict)
    now = last.after.standing
    earned = :threat
    if last.meaning == :payment or now.debt <= 2 * now.trust { earned = :courtesy }
    if now.fondness >= 6 { earned = :private_note }
    if last.meaning == :insult or verdicts.has(:strained) or verdicts.has(:broken) {
      earned = :threat
    }
  }
}

test "a good customer gets four courtesies, and is forgiven" with test_tabs {
  set_time_limit(2m)
  tab = open_tab("/")
  play(tab, good_letters)
  expect figures(tab) == ("£10", 9, 0) and title_on_desk(tab) == "SEASONAL THANKS"
  expect tab.has_text(css("#heading"), "Bill 5 of 10 · 21st December")
  expect tab.texts(css(".meaning"))
    == ["an apology", "a promise", "a plea", "an invitation", "an insult"]

  play(tab, prompt_letters[4..], from: 4)
  expect figures(tab) == ("£7", 10, 0) and tab.texts(css("#heading")) == ["Forgiveness"]
  expect tab.texts(css(".collected cite")) == [
    "A Polite Reminder",
    "Second Notice",
    "Statement of Charges",
    "Inventory of Goods",
    "Seasonal Thanks",
    "A Gift from the Firm",
    "Concerning Swans",
    "Debtor of the Quarter",
    "Offer of a New Loan",
    "Closing of the Account",
  ]
}

test "fondness brings private notes, and each swan keeps its own bill" with test_tabs {
  set_time_limit(2m)
  tab = open_tab("/")
  invitation = "will you meet me on Friday at noon by the church"
  play(
    tab,
    good_letters + [invitation, "you brighten my whole year", "the swans are my heart for you"],
  )
  expect figures(tab) == ("£13", 10, 7) and title_on_desk(tab) == "SUNDRIES (FLORAL)"
  expect tab.texts(css(".meaning")) == ["a payment", "an invitation", "an endearment", "an insult"]

  play(tab, ["I must dream of you", "let us have an hour at Easter", "I love you"], from: 7)
  expect figures(tab) == ("£16", 10, 10) and tab.texts(css("#heading")) == ["Romance"]
  expect tab.texts(css(".collected cite"))[4..9] == [
    "Seasonal Thanks",
    "A Gift from the Firm",
    "Concerning Swans",
    "Sundries (Floral)",
    "Method of Payment",
  ]

  tab.reload()
  tab.click("Letter 5: {invitation}")
  expect bill_in_dialog(tab) == ("SEASONAL THANKS", invitation)
  tab.click("Set it back on the water")
  tab.click("Letter 8: I must dream of you")
  expect bill_in_dialog(tab) == ("SUNDRIES (FLORAL)", "I must dream of you")
}

const penitent_letters: List<Text> = [
  "I am so sorry",
  "please give me one more chance",
  "come for a walk on Sunday",
]

test "a payment is thanked as the desk foretold, and only by the next bill" with test_tabs {
  tab = open_tab("/")
  play(tab, penitent_letters)
  expect forecast_for(tab, 3, "take the spoons and the kettle")
    .ends_with(" Next will come a courtesy.")
  mail_and_read_on(tab, 3)
  expect figures(tab) == ("£12", 3, 4) and title_on_desk(tab) == "SEASONAL THANKS"
  expect forecast_for(tab, 4, "I will pay on Friday").ends_with(" Next will come a threat.")
  mail_and_read_on(tab, 4)
  expect tab.texts(css(".debt, .vouched")) == ["£13", "£8"]
    and title_on_desk(tab) == "STOPPAGE OF COAL"
}

test "a payment is thanked even if he unfolds it and dislikes the pencil" {
  letters = penitent_letters + ["take the spoons"]
  expect new_game(letters).exchanges[3].unfolding == :sprang_open
  expect after(letters) is (_, 1, _, "Seasonal Thanks")
}

test "a payment that leaves fondness at 6 brings the private note" {
  rest: List<Text> = [
    "your letter is a lovely thing",
    "come for a walk on Sunday",
    "take the spoons and the kettle",
  ]
  expect after(["sorry"] + rest) == (13, 3, 6, "Our Christmas Hours")
  expect after(["I am so sorry"] + rest) is (_, _, 5, "Seasonal Thanks")
}

const tardy_letters: List<Text> = [
  "I will not pay",
  "please give me one more chance",
  "you will have every penny by Easter",
  "I have one chair left",
  "I beg you",
  "here is two pounds have mercy",
]

test "the thanks for a payment on bill 6 aren't carried forward to bill 8" with test_tabs {
  tab = open_tab("/")
  play(tab, tardy_letters[..5])
  expect not forecast_for(tab, 5, tardy_letters[5]).contains("Next will come")
  mail_and_read_on(tab, 5)
  expect title_on_desk(tab) == "CONCERNING SWANS"
  play(tab, ["I promise you two pounds a week"], from: 6)
  expect tab.texts(css(".debt, .vouched")) == ["£14", "£12"]
    and title_on_desk(tab) == "NOTICE OF BAILIFFS"
}

test "a payment to the bailiffs is thanked, and the game can still end in ruin" with test_tabs {
  set_time_limit(2m)
  tab = open_tab("/")
  play(tab, tardy_letters + ["the swans never stop"])
  expect title_on_desk(tab) == "NOTICE OF BAILIFFS"
  expect forecast_for(tab, 7, "I have the money and it is enclosed")
    .ends_with(" Next will come a courtesy.")
  mail_and_read_on(tab, 7)
  expect tab.texts(css(".debt, .vouched")) == ["£13", "£8"]
    and title_on_desk(tab) == "OFFER OF A NEW LOAN"
  play(tab, ["you are a thief", "here is all I have"], from: 8)
  expect figures(tab) == ("£13", 3, 2) and tab.texts(css("#heading")) == ["Ruin"]
}
