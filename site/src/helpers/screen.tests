// Reads what the page shows.
import test_tabs { BrowserTab, css, wait }
import ../bill { Bill, Kind }
import ../bills
import ../correspondence { Mailed }

// It's in capitals, as on the letterhead.
pub fn title_on_desk(tab: BrowserTab) -> Text { tab.texts(css(".head .title"))[0] }

// The bill that has this place in the game, going by the title on the desk.
pub fn bill_on_desk(tab: BrowserTab, letter: Int) -> Bill {
  title = title_on_desk(tab)
  choices = Kind.all.map(kind => bills.chosen(letter, kind))
  choices.first_where(bill => bill.title.upper_ascii() == title) else panic("that bill isn't due")
}

pub fn words_on_paper(tab: BrowserTab) -> Text {
  wait(1s)  // A pleat takes a moment to close.
  tab.texts(css(".phrase span")).join(" ")
}

// The title of the bill that an open swan shows, and the phrases that are marked on it. The title
// is in capitals, as Chromium reports it.
pub fn bill_in_dialog(tab: BrowserTab) -> (Text, Text) {
  (
    tab.texts(css("dialog .creased h3")).join("").upper_ascii(),
    tab.texts(css("dialog .creased mark")).join(" "),
  )
}

// The debt, the trust and the fondness.
pub fn figures(tab: BrowserTab) -> (Text, Int, Int) {
  (
    tab.texts(css(".debt")).join(""),
    tab.count(css("[aria-label^='Trust'] .earned")),
    tab.count(css("[aria-label^='Fondness'] .earned")),
  )
}

// Reads the river, the ledger and the desk, and compares them with what these letters should give.
pub fn expect_page_shows(tab: BrowserTab, letters: [Mailed]) {
  sent = correspondence.restore(letters)
  exchanges = sent.exchanges
  expect exchanges.size == letters.size
  expect tab.count(css(".pair")) == letters.size and tab.count(css(".unsent")) == 10 - letters.size
  for letter, exchange in exchanges {
    swan = css(".flock li:nth-child({letter + 1}) .as-{exchange.meaning.name}")
    expect tab.attribute(swan, "aria-label") == "Letter {letter + 1}: {exchange.message}"
  }

  account = sent.account()
  now = account.standing
  expect tab.texts(css(".debt, .vouched")) == ["£{now.debt}", "£{now.trust * 2}"]
  expect tab.count(css("[aria-label^='Trust'] .earned")) == now.trust
  expect tab.count(css("[aria-label^='Fondness'] .earned")) == now.fondness
  expect tab.texts(css(".promises strong"))
    == account.promises.map(promise => Text(promise.pledge.label))

  expect tab.count(css("main .paper, main .reply, main .finale")) == 1
  if tab.count(css(".paper")) == 1 {
    expect tab.has_text(css("#heading"), "Bill {letters.size + 1} of 10")
    bill = bill_on_desk(tab, letters.size)
    expect bill == sent.due()
    showing = words_on_paper(tab)
    expect capitalized(tab.texts(css(".message")).join("")) == capitalized(showing)
    is_known = bill.readings.any(reading => reading.sentences.has(showing))
    expect tab.count(css("main .primary:not([disabled])")) == if is_known { 1 } else { 0 }
  }
}

// The style sheet gives the message a capital, which only Chromium reports.
fn capitalized(words: Str) -> Text {
  first = words.first_bytes(1)
  first.upper_ascii() + words[first.size..]
}
