// Works the page as a player does, in whichever game is open.
import test_tabs { BrowserTab, css, wait }
import ../sheet { Fold }
import ./games { fold_on }
import ./screen { bill_on_desk }

pub fn make_fold(tab: BrowserTab, fold: Fold) {
  for line in fold.pleats {
    match line {
      :row(row) => tab.click("Pleat row {row + 1}")
      :column(column) => tab.click("Pleat column {column + 1}")
    }
  }
}

pub fn fold_to(tab: BrowserTab, letter: Int, sentence: Str) {
  make_fold(tab, fold_on(bill_on_desk(tab, letter), sentence))
}

pub fn smooth_flat(tab: BrowserTab) {
  if tab.is_enabled("Smooth it flat") { tab.click("Smooth it flat") }
}

// What the desk says of this sentence. The bill is left folded to it.
pub fn forecast_for(tab: BrowserTab, letter: Int, sentence: Str) -> Text {
  smooth_flat(tab)
  fold_to(tab, letter, sentence)
  tab.texts(css(".advice"))[0]
}

pub fn send(tab: BrowserTab, letter: Int, sentence: Str) {
  fold_to(tab, letter, sentence)
  tab.click("Mail it")
}

pub fn read_on(tab: BrowserTab, button: Str = "Open the next bill") {
  wait(600ms)
  tab.click(button)
}

// Mails the bill as it's folded, and puts the reply away.
pub fn mail_and_read_on(tab: BrowserTab, letter: Int) {
  tab.click("Mail it")
  read_on(tab, button: if letter < 9 { "Open the next bill" } else { "Wait for the knock" })
}

// Answers the bills from the one at `from`, and puts each reply away.
pub fn play(tab: BrowserTab, sentences: List<Text>, from: Int = 0) {
  for i, sentence in sentences {
    fold_to(tab, from + i, sentence)
    mail_and_read_on(tab, from + i)
  }
}

pub fn start_over_and_confirm(tab: BrowserTab) {
  tab.click("Start over")
  tab.click("Let them go")
}

// Puts the tenth reply away, and returns the ending's title.
pub fn wait_for_the_knock(tab: BrowserTab) -> Text {
  read_on(tab, button: "Wait for the knock")
  tab.texts(css("#heading")).join("")
}
