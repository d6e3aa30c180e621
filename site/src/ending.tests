import test_tabs { css }
import ./helpers/player { forecast_for, send, wait_for_the_knock }
import ./helpers/samples { sworn_letters }
import ./helpers/saves { open_old_game }
import ./helpers/screen { figures }

expect decide(Standing { debt: 20, trust: 5, fondness: 8 }, :endearment) == :romance
expect decide(Standing { debt: 2, trust: 5, fondness: 8 }, :invitation) == :romance
expect decide(Standing { debt: 20, trust: 4, fondness: 10 }, :endearment) == :ruin
expect decide(Standing { debt: 20, trust: 5, fondness: 7 }, :endearment) == :ruin
expect decide(Standing { debt: 10, trust: 5, fondness: 8 }, :plea) == :forgiveness
expect decide(Standing { debt: 11, trust: 5, fondness: 8 }, :plea) == :ruin

test "swearing to pay on the ninth bill, and only pleading on the tenth, ends in ruin"
    with test_tabs {
  tab = open_old_game(sworn_letters)
  expect figures(tab) == ("£14", 7, 7)
  outlook = tab.texts(css(".outlook"))
  said = forecast_for(tab, 9, "forgive the debt")
  tab.click("Mail it")
  reply = tab.texts(css(".paragraph p")).join(" ")
  margin = tab.texts(css(".entries li"))
  expect wait_for_the_knock(tab) == "Ruin" and figures(tab) == ("£14", 5, 9)

  expect outlook == ["This is drifting toward forgiveness, if you keep your promise to pay."]
  expect said
    == "Mr. Pell will take this as a plea. It strains your promise to pay. It's too thick to stay "
      + "shut, so he'll see the back. This would end in ruin."
  expect reply.contains("you wrote “I swear to pay everything”")
  expect reply.contains("I have seen the back.")
  expect margin == ["Fondness +1", "Trust −2", "Fondness +1"]
}

test "an oath that's kept on the tenth bill ends in forgiveness" with test_tabs {
  tab = open_old_game(sworn_letters)
  send(tab, 9, "here is all I have")
  expect tab.has_text(css(".reply"), "“I swear to pay everything”. And here is the money.")
  expect wait_for_the_knock(tab) == "Forgiveness" and figures(tab) == ("£12", 9, 7)
}

test "a promise to mend your ways costs nothing by being open at the end" with test_tabs {
  tab = open_old_game(sworn_letters[..8] + ["I plead guilty"])
  send(tab, 9, "forgive the debt")
  expect wait_for_the_knock(tab) == "Forgiveness" and figures(tab) == ("£14", 7, 10)
  expect tab.texts(css(".promises strong")) == ["to mend your ways"]
}
