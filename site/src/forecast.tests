import test_tabs { css, open_tab }
import ./helpers/player {
  fold_to, forecast_for, mail_and_read_on, play, read_on, wait_for_the_knock,
}
import ./helpers/samples { prompt_letters, tender_letters }
import ./helpers/saves { open_new_game }
import ./helpers/screen { bill_on_desk, figures }

with test_tabs

test "the forecast names the promise that a letter makes, and warns of a thick one" {
  tab = open_tab("/")
  fold_to(tab, 0, "I will pay")
  expect tab.texts(css(".advice")) == ["Mr. Pell will take this as a promise. It binds you to pay."]
  expect tab.has_text(css(".back"), "holds 4 pleats, and you have made 4.")
  tab.click("Pleat row 1")
  expect tab.has_text(css(".advice"), "too thick")
  tab.click("Mail it")
  expect tab.has_text(css(".reply"), "sprang a pleat")
}

test "the forecast weighs the letter against each open promise" {
  tab = open_tab("/")
  play(tab, ["I will pay", "please", "come for a walk on Sunday"])
  fold_to(tab, 3, "I have one chair left and you")
  expect tab.texts(css(".advice")) == [
    "Mr. Pell will take this as an endearment. It strains your promise to pay. It keeps your "
      + "promise to keep him company. He'll be suspicious, and look at the back. Next will come "
      + "a threat.",
  ]
}

test "the forecast ends with what will come, on bills 4, 5, 7 and 8 alone" {
  set_time_limit(2m)
  (letters, next) = each((prompt_letters, "a courtesy."), (tender_letters, "a private note."))
  tab = open_tab("/")
  for letter, expected in ["", "", "", next, next, "", next, next, "", ""] {
    (_, foretold) = forecast_for(tab, letter, letters[letter]).cut_text(" Next will come ")
    expect (foretold else "") == expected
    mail_and_read_on(tab, letter)
  }
}

test "the forecast warns that a strained promise will bring a threat, which comes in every tab" {
  letters = prompt_letters[..5] + ["please give me more time"]
  tab = open_new_game(letters)
  other = open_tab("/")
  fold_to(tab, 6, "I promise you two pounds a week")
  expect tab.texts(css(".advice")) == [
    "Mr. Pell will take this as a promise. It strains your promise to pay. He'll be suspicious, "
      + "and look at the back. Next will come a threat.",
  ]
  tab.click("Mail it")
  read_on(tab)
  tab.reload()
  for shown in [tab, other] {
    expect bill_on_desk(shown, 7).title == "Notice of Bailiffs"
    expect figures(shown) == ("£12", 9, 2)
  }
}

const warned = " This would end in ruin."

// A new game that comes to the tenth bill owing just what he'd vouch for, with no promise.
const barely_forgivable_letters: List<Text> = [
  "I am so sorry",
  "please accept two pounds enclosed",
  "I regret this delay",
  "take the spoons and the kettle",
  "I was too late",
  "take two pounds today",
  "the swans are for you",
  "please let me off",
  "you are a bad penny",
]

test "the desk warns of a last letter that would throw forgiveness away, but lets it be mailed" {
  tab = open_new_game(barely_forgivable_letters)
  expect figures(tab) == ("£12", 6, 5)
  expect tab.texts(css(".outlook")) == ["This is drifting toward forgiveness."]
  for sentence in ["run away with me", "goodbye"] {
    expect forecast_for(tab, 9, sentence).ends_with(warned)
  }

  for sentence in ["here is all I have", "forgive the debt"] {
    expect not forecast_for(tab, 9, sentence).contains("ruin")
  }

  expect forecast_for(tab, 9, "I love you")
    == "Mr. Pell will take this as an endearment. This would end in ruin."
  tab.click("Mail it")
  expect wait_for_the_knock(tab) == "Ruin" and figures(tab).0 == "£13"
}

test "where forgiveness hangs on a promise to pay, the warning comes after the whole forecast" {
  tab = open_new_game(
    barely_forgivable_letters[..7] + ["visit me with two pounds", "I swear to pay everything"]
  )
  expect figures(tab) == ("£13", 8, 4)
  expect tab.texts(css(".outlook"))
    == ["This is drifting toward forgiveness, if you keep your promise to pay."]
  expect forecast_for(tab, 9, "forgive the debt")
    == "Mr. Pell will take this as a plea. It strains your promise to pay. It's too thick to stay "
      + "shut, so he'll see the back. This would end in ruin."
  expect forecast_for(tab, 9, "I love you").ends_with("look at the back.{warned}")
  expect not forecast_for(tab, 9, "here is all I have").contains("ruin")
  tab.click("Mail it")
  expect wait_for_the_knock(tab) == "Forgiveness"
}

test "where the ledger holds out romance, even a payment may be warned of" {
  tab = open_new_game(tender_letters[..9])
  expect figures(tab) == ("£15", 5, 10) and tab.has_text(css(".outlook"), "romance")
  expect forecast_for(tab, 9, "here is all I have").ends_with(warned)
  expect not forecast_for(tab, 9, "I love you").contains("ruin")
  tab.click("Mail it")
  expect wait_for_the_knock(tab) == "Romance"
}

test "the desk adds no warning if the ledger already says ruin" {
  set_time_limit(2m)
  tab = open_new_game([
    "I will not pay",
    "please give me one more chance",
    "you will have every penny by Easter",
    "I have one chair left",
    "I beg you",
    "here is two pounds have mercy",
    "the swans never stop",
    "I have the money and it is enclosed",
    "I will pay in full",
  ])
  expect figures(tab).0 == "£14" and figures(tab).1 == 5
  expect tab.has_text(css(".outlook"), "toward ruin")
  for reading in bills.tenth.readings {
    expect not forecast_for(tab, 9, reading.sentences[0]).contains("ruin")
  }

  expect not forecast_for(tab, 9, "here is all I have").contains("ruin")
  tab.click("Mail it")
  expect wait_for_the_knock(tab) == "Forgiveness"
}
