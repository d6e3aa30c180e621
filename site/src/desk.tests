import test_tabs { BoundingBox, css, open_tab, wait }
import ./helpers/player { fold_to, forecast_for, mail_and_read_on, play, read_on }
import ./helpers/samples { honest_letters, prompt_letters, tender_letters }
import ./helpers/saves { open_new_game, open_old_game, turn_to }
import ./helpers/screen { bill_on_desk, figures }

with test_tabs

test "the desk says whether to keep folding or to let a pleat out" {
  tab = open_tab("/")
  expect tab.has_text(css(".advice"), "still their demand")
  tab.click("Pleat column 1")
  expect tab.has_text(css(".advice"), "Keep folding")
  tab.click("Pleat column 2")
  expect tab.has_text(css(".advice"), "no reply in these words")
  tab.click("Pleat column 3")
  expect tab.has_text(css(".advice"), "folded away every word") and tab.is_disabled("Mail it")
}

test "the forecast names the promise that a letter makes, and warns of a thick one" {
  tab = open_tab("/")
  fold_to(tab, 0, "I will pay")
  expect tab.texts(css(".advice")) == ["Mr. Pell will take this as a promise. It binds you to pay."]
  expect tab.has_text(css(".back"), "holds 4 pleats, and you have made 4.")
  tab.click("Pleat row 1")
  expect tab.has_text(css(".advice"), "too thick")
  tab.click("Mail it")
  expect tab.has_text(css(".reply"), "sprang a pleat")
}

test "the forecast weighs the letter against each open promise" {
  tab = open_tab("/")
  play(tab, ["I will pay", "please", "come for a walk on Sunday"])
  fold_to(tab, 3, "I have one chair left and you")
  expect tab.texts(css(".advice")) == [
    "Mr. Pell will take this as an endearment. It strains your promise to pay. It keeps your "
      + "promise to keep him company. He'll be suspicious, and look at the back. Next will come "
      + "a threat.",
  ]
}

test "each hint rings one more phrase, and a hint at another meaning starts again" {
  tab = open_tab("/")
  expect tab.texts(css(".meaning")) == ["an apology", "a promise", "an insult"]
  for _ in 0..3 { tab.click("Hint at an apology") }
  expect tab.texts(css(".ringed")) == ["I", "am", "so"]
  expect tab.texts(css(".clue")) == ["Try: I am so …"]
  tab.click("Hint at an apology")
  expect tab.texts(css(".clue")) == ["Try: I am so sorry"] and tab.is_disabled("Hint at an apology")
  tab.click("Hint at a promise")
  expect tab.texts(css(".ringed")) == ["I"]
}

test "a meaning that has several answers is offered once, with a hint at its best sentence" {
  tab = open_tab("/")
  play(tab, ["sorry", "please"])
  expect tab.texts(css(".meaning")) == ["an apology", "a promise", "an invitation", "an insult"]
  for _ in 0..6 { tab.click("Hint at a promise") }
  expect tab.texts(css(".clue")) == ["Try: you will have every penny by Easter"]
}

test "a sentence that was found can be folded again, until the next bill comes" {
  tab = open_tab("/")
  fold_to(tab, 0, "I am so sorry")
  tab.click("Smooth it flat")
  fold_to(tab, 0, "I will not pay")
  expect tab.texts(css(".sentence")) == ["“I am so sorry”", "“I will not pay”"]
  tab.click("“I am so sorry”")
  tab.click("Hint at an insult")
  tab.click("Mail it")
  expect tab.texts(css(".sent-words")) == ["I am so sorry"]
  read_on(tab)
  expect tab.count(css(".sentence, .ringed")) == 0
}

test "these plain sentences can be folded and mailed, and get answers that fit" {
  (bill_number, sentence, meaning, answer) = each(
    (2, "one more letter", "a plea", "You shall have one more"),
    (4, "the clock and the kettle", "a payment", "I have valued the pair at two pounds"),
    (5, "have dinner", "an invitation", "you have asked me to dinner"),
    (5, "settle up with me", "an insult", "So it is I who am to pay you."),
    (8, "come", "an invitation", "an officer of the firm is calling there"),
    (8, "never come", "an insult", "I have put back my hat"),
    (10, "all I have", "a payment", "It came to two pounds, a button and a cough sweet."),
  )
  tab = open_old_game(honest_letters[..bill_number - 1])
  fold_to(tab, bill_number - 1, sentence)
  expect tab.has_text(css(".advice"), "Mr. Pell will take this as {meaning}.")
  tab.click("Mail it")
  expect tab.texts(css(".sent-words")) == [sentence] and tab.has_text(css(".reply"), answer)
}

test "the forecast ends with what will come, on bills 4, 5, 7 and 8 alone" {
  set_time_limit(2m)
  (letters, next) = each((prompt_letters, "a courtesy."), (tender_letters, "a private note."))
  tab = open_tab("/")
  for letter, expected in ["", "", "", next, next, "", next, next, "", ""] {
    (_, foretold) = forecast_for(tab, letter, letters[letter]).cut_text(" Next will come ")
    expect (foretold else "") == expected
    mail_and_read_on(tab, letter)
  }
}

test "the forecast never says what will come in an old game" {
  set_time_limit(2m)
  tab = open_old_game(honest_letters[..3])
  for letter in 3..10 {
    expect not forecast_for(tab, letter, honest_letters[letter]).contains("Next will come")
    mail_and_read_on(tab, letter)
  }
}

test "the forecast warns that a strained promise will bring a threat, which comes in every tab" {
  letters = prompt_letters[..5] + ["please give me more time"]
  tab = open_new_game(letters)
  other = open_tab("/")
  fold_to(tab, 6, "I promise you two pounds a week")
  expect tab.texts(css(".advice")) == [
    "Mr. Pell will take this as a promise. It strains your promise to pay. He'll be suspicious, "
      + "and look at the back. Next will come a threat.",
  ]
  tab.click("Mail it")
  read_on(tab)
  tab.reload()
  for shown in [tab, other] {
    expect bill_on_desk(shown, 7).title == "Notice of Bailiffs"
    expect figures(shown) == ("£12", 9, 2)
  }
}

const phone_width = 390
const phone_height = 660

fn is_in_view(box: BoundingBox) -> Bool {
  0.0 <= box.x
    and box.x + box.width <= F64(phone_width)
    and 0.0 <= box.y
    and box.y + box.height <= F64(phone_height)
}

test "on a phone, each bill fits with its pleat count, and a hint leaves its rings in view" {
  set_time_limit(3m)
  bill = bills.all[each(0..bills.all.size)]
  tab = open_tab("/")
  tab.resize(phone_width, phone_height)
  turn_to(tab, bill)
  wait(1s)

  // They fit even as the bill arrives, below the river.
  expect is_in_view(tab.bounding_box(css(".paper")))
    and is_in_view(tab.bounding_box(css(".pleat-count")))
  expect tab.texts(css(".pleat-count"))
    == ["This paper holds {bill.holds_pleats} pleats, and you have made 0."]
  expect not tab.overflows_horizontally(css("html"))
  panels = tab.bounding_boxes(css(".phrase"))
  for i, words in tab.bounding_boxes(css(".phrase span")) {
    expect words.height <= panels[i].height
  }

  for meaning in bill.meanings() {
    tab.hover("The small print")
    expect not is_in_view(tab.bounding_box(css(".paper")))
    button = "Hint at {meaning.label}"
    while tab.is_enabled(button) {
      tab.click(button)
      rings = tab.bounding_boxes(css(".ringed"))
      expect not rings.is_empty() and rings.all(is_in_view)

      // The next Hint can be pressed, and its words read, without scrolling.
      expect tab.bounding_boxes(css(".paper, .pleat-count, .offer, .clue")).all(is_in_view)
    }
  }

  tab.click("Pleat row 2")
  expect tab.has_text(css(".pleat-count"), "you have made 1.")
}
