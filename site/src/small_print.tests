import test_tabs { css, open_tab }
import ./helpers/saves { open_old_game }

with test_tabs

test "the small print gives the terms of each ending" {
  tab = open_tab("/")
  tab.click("The small print")
  expect tab.has_text(
    css(".small-print"),
    "fondness of 8, trust of 5 and an endearment or an invitation",
  )
  expect tab.has_text(css(".small-print"), "vouches for £2 for each mark of trust")
  tab.click("Close")
  expect tab.count(css(".small-print")) == 0
}

test "the small print gives the interest, and what keeps, strains and breaks each promise" {
  tab = open_tab("/")
  tab.click("The small print")
  expect tab.has_text(
    css(".small-print"),
    "Each letter adds £1 of interest, except that a payment takes £2 off, a plea adds nothing and "
      + "an insult adds £2.",
  )
  expect tab.texts(css(".bindings li")) == [
    "A promise binds you to pay. You keep your word with a payment. You strain it with a promise, "
      + "an invitation or an endearment, and break it with an insult. On the tenth bill, a plea "
      + "strains it too, since there's no later letter.",
    "An apology binds you to mend your ways. You keep your word with a payment. You strain it "
      + "with an apology, and break it with an insult.",
    "An invitation binds you to keep him company. You keep your word with an invitation or an "
      + "endearment. You strain it with a plea, and break it with an insult.",
  ]
}

test "the small print says what each meaning does to trust and fondness" {
  tab = open_tab("/")
  tab.click("The small print")
  expect tab.texts(css(".regard li")) == [
    "An apology raises trust by 1 and raises fondness by 1.",
    "A promise raises trust by 1.",
    "A payment changes neither trust nor fondness.",
    "A plea raises fondness by 1.",
    "An invitation raises fondness by 2.",
    "An endearment raises fondness by 2.",
    "An insult lowers trust by 1 and lowers fondness by 1.",
  ]
}

test "the small print gives the four rules, and says if this game is too old for them" {
  is_old = each(false, true)
  tab = if is_old { open_old_game(["sorry"]) } else { open_tab("/") }
  tab.click("The small print")
  expect tab.texts(css(".post li")) == [
    "If that letter was an insult, or strained or broke a promise, the threat comes.",
    "If fondness is 6 or more, the private note comes.",
    "If that letter was a payment, or you owe no more than he'd vouch for, the courtesy comes.",
    "Otherwise the threat comes.",
  ]
  expect tab.has_text(css(".small-print"), "This game was begun before those rules") == is_old
}
