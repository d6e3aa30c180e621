import json { Json }
import test_tabs { BrowserTab, css, open_tab, wait }
import ./bill { Bill, Kind, Meaning }
import ./bills
import ./correspondence { Correspondence, Mailed }
import ./sheet { Fold, Line }

// Each line has a bill's number, with its kind if it's an alternative, a meaning, the pleated rows
// and columns, and the message. Players' saves hold these folds, so lines may be added but never
// changed.
const released_text: Str = embed "golden/released_letters.txt"

pub data Released { letter: Int, kind: Kind, meaning: Meaning, fold: Fold, message: Text }

pub const released_letters: List<Released> = released_text.lines().map(read_released)

fn read_released(line: Str) -> Released {
  [name, meaning, pleats, message] = line.split('|').list() else panic("a column is missing")
  (number, kind) = name.trim().cut(' ')
  letter = (number.to_int() else panic("that's no bill")) - 1
  Released {
    letter,
    kind: Kind.from_name(kind else bills.fixed[letter].kind.name) else panic("that's no kind"),
    meaning: Meaning.from_name(meaning.trim()) else panic("that's no meaning"),
    fold: Fold { pleats: pleats.words().list().map(pleat_named) },
    message: message.trim(),
  }
}

fn pleat_named(name: Str) -> Line {
  number = name[1..].to_int() else panic("that's no pleat")
  if name.starts_with("r") { :row(number - 1) } else { :column(number - 1) }
}

// Every fold of a bill that can be mailed, without the cost of trying them all.
pub fn released_folds(letter: Int, kind: Kind) -> List<Fold> {
  released_letters.filter(it => it.letter == letter and it.kind == kind).map(it => it.fold)
}

// The lightest fold that makes a bill say this sentence.
pub fn fold_on(bill: Bill, sentence: Str) -> Fold {
  folds = bill.sheet.folds().filter(fold => bill.sheet.message(fold) == sentence)
  folds.min_by(fold => fold.pleats.size) else panic("no fold says that")
}

pub fn fold_for(letter: Int, sentence: Str) -> Fold { fold_on(bills.fixed[letter], sentence) }

// The bill that has this place in the game, going by the title on the desk.
pub fn bill_on_desk(tab: BrowserTab, letter: Int) -> Bill {
  title = tab.texts(css(".head .title"))[0]
  choices = Kind.all.map(kind => bills.chosen(letter, kind))
  choices.first_where(bill => bill.title.upper_ascii() == title) else panic("that bill isn't due")
}

pub fn fold_to(tab: BrowserTab, letter: Int, sentence: Str) {
  make_fold(tab, fold_on(bill_on_desk(tab, letter), sentence))
}

pub fn make_fold(tab: BrowserTab, fold: Fold) {
  for line in fold.pleats {
    match line {
      :row(row) => tab.click("Pleat row {row + 1}")
      :column(column) => tab.click("Pleat column {column + 1}")
    }
  }
}

pub fn send(tab: BrowserTab, letter: Int, sentence: Str) {
  fold_to(tab, letter, sentence)
  tab.click("Mail it")
}

pub fn read_on(tab: BrowserTab, button: Str = "Open the next bill") {
  wait(600ms)
  tab.click(button)
}

// Answers the bills from the one at `from`, and puts each reply away.
pub fn play(tab: BrowserTab, sentences: List<Text>, from: Int = 0) {
  for i, sentence in sentences {
    letter = from + i
    send(tab, letter, sentence)
    read_on(tab, button: if letter < 9 { "Open the next bill" } else { "Wait for the knock" })
  }
}

// Plays a game that was begun before bills could vary, and so gets the fixed ten.
pub fn play_old_game(sentences: [Text]) -> BrowserTab {
  tab = open_game(sentences[..1])
  play(tab, sentences[1..], from: 1)
  tab
}

// This is how a game was saved before bills could vary.
data OldSave { folds: List<Fold>, replies_read: Int }
OldSave is Json

data Save { folds: List<Mailed>, replies_read: Int }
Save is Json

// A new game, with these letters mailed.
pub fn played(sentences: [Text]) -> Correspondence {
  var sent = Correspondence()
  for letter, sentence in sentences {
    expect sent.ending() is none
    expect sent.mail(letter, fold_on(sent.due() else panic("no bill is due"), sentence))
  }

  sent
}

pub fn folds_for(sentences: [Text]) -> List<Fold> {
  List.filled_by(sentences.size, letter => fold_for(letter, sentences[letter]))
}

// An old save in which every reply has been read.
pub fn save_of(folds: [Fold]) -> Text { json.encode(OldSave { folds, replies_read: folds.size }) }

pub fn new_save_of(letters: [Mailed]) -> Text {
  json.encode(Save { folds: letters, replies_read: letters.size })
}

pub fn open_save(text: Str) -> BrowserTab {
  tab = open_tab("/")
  tab.store(:local, "correspondence", text)
  tab.reload()
  tab
}

pub fn open_game(sentences: [Text]) -> BrowserTab { open_save(save_of(folds_for(sentences))) }

pub fn saved_letters(tab: BrowserTab) -> List<Mailed> {
  text = tab.stored(:local, "correspondence") else return []
  json.decode<Save>(text).folds
}

pub fn saved_folds(tab: BrowserTab) -> List<Fold> {
  saved_letters(tab).map(mailed => mailed.fold())
}

// Reads the river, the ledger and the desk, and compares them with what these letters should give.
pub fn expect_page_shows(tab: BrowserTab, letters: [Mailed]) {
  sent = correspondence.restore(letters)
  exchanges = sent.exchanges
  expect exchanges.size == letters.size
  expect tab.count(css(".pair")) == letters.size and tab.count(css(".unsent")) == 10 - letters.size
  for letter, exchange in exchanges {
    swan = css(".flock li:nth-child({letter + 1}) .as-{exchange.meaning.name}")
    expect tab.attribute(swan, "aria-label") == "Letter {letter + 1}: {exchange.message}"
  }

  account = sent.account()
  now = account.standing
  expect tab.texts(css(".debt, .vouched")) == ["£{now.debt}", "£{now.trust * 2}"]
  expect tab.count(css("[aria-label^='Trust'] .earned")) == now.trust
  expect tab.count(css("[aria-label^='Fondness'] .earned")) == now.fondness
  expect tab.texts(css(".promises strong"))
    == account.promises.map(promise => Text(promise.pledge.label))

  expect tab.count(css("main .paper, main .reply, main .finale")) == 1
  if tab.count(css(".paper")) == 1 {
    expect tab.has_text(css("#heading"), "Bill {letters.size + 1} of 10")
    bill = bill_on_desk(tab, letters.size)
    expect bill == sent.due()
    showing = words_on_paper(tab)
    expect capitalized(tab.texts(css(".message")).join("")) == capitalized(showing)
    is_known = bill.readings.any(reading => reading.sentences.has(showing))
    expect tab.count(css("main .primary:not([disabled])")) == if is_known { 1 } else { 0 }
  }
}

// The style sheet gives the message a capital, which only Chromium reports.
fn capitalized(words: Str) -> Text {
  first = words.first_bytes(1)
  first.upper_ascii() + words[first.size..]
}

pub fn words_on_paper(tab: BrowserTab) -> Text {
  wait(1s)  // A pleat takes a moment to close.
  tab.texts(css(".phrase span")).join(" ")
}

// The title of the bill that an open swan shows, and the phrases that are marked on it. The title
// is in capitals, as Chromium reports it.
pub fn bill_in_dialog(tab: BrowserTab) -> (Text, Text) {
  (
    tab.texts(css("dialog .unfolded h3")).join("").upper_ascii(),
    tab.texts(css("dialog .unfolded mark")).join(" "),
  )
}

// The debt, the trust and the fondness.
pub fn figures(tab: BrowserTab) -> (Text, Int, Int) {
  (
    tab.texts(css(".debt")).join(""),
    tab.count(css("[aria-label^='Trust'] .earned")),
    tab.count(css("[aria-label^='Fondness'] .earned")),
  )
}

// They leave £10, trust 9, fondness 0 and no promise.
pub const good_letters: List<Text> = [
  "I will pay",
  "please accept two pounds enclosed",
  "you will have every penny by Easter",
  "take the spoons and the kettle",
]

// They earn the courtesy by the ledger alone, with £12 and trust 6, since the last is a plea.
pub const vouched_letters: List<Text> =
  ["I am so sorry"] + good_letters[1..3] + ["I have one chair left"]

// These three games are on the fixed ten bills.
pub const honest_letters: List<Text> = [
  "I will pay",
  "please accept two pounds enclosed",
  "you will have every penny by Easter",
  "take the spoons and the kettle for your tea",
  "I beg your pardon for everything",
  "here is two pounds have mercy",
  "I promise you two pounds a week",
  "I have the money and it is enclosed",
  "I plead guilty to everything at once",
  "forgive the debt",
]

pub const loving_letters: List<Text> = [
  "I will pay",
  "please accept two pounds enclosed",
  "I regret this delay",
  "I have one chair left and you",
  "will you have dinner with me",
  "your letters keep me warm all winter",
  "I promise you two pounds a week",
  "I have the money and it is enclosed",
  "you are the one thing I hope for",
  "I love you still",
]

pub const faithless_letters: List<Text> = [
  "I will pay",
  "this second notice will be ignored",
  "come for a walk on Sunday",
  "I have one chair left",
  "I beg your pardon",
  "your letters make good kindling",
  "I promise you",
  "stay to supper",
  "the law is an ass",
  "I love you",
]

// These two are new games, which get every courtesy and every private note.
pub const prompt_letters: List<Text> = good_letters + [
  "I will pay on Friday",
  "take two pounds today",
  "I promise you two pounds a week",
  "I have enclosed two pounds",
  "I will pay in full",
  "here is all I have",
]

pub const tender_letters: List<Text> = [
  "I am so sorry",
  "please accept two pounds enclosed",
  "come for a walk on Sunday",
  "I think of you often",
  "I shall wait for you",
  "I enclose two pounds",
  "the swans are my heart for you",
  "walk me home",
  "you are all I ask",
  "I love you",
]

// Puts a bill on the desk, by opening a game that has come to it.
pub fn turn_to(tab: BrowserTab, bill: Bill) {
  letter = bills.fixed.find_where(other => other.date == bill.date) else panic("it has no place")
  save = match bill.kind {
    :ordinary | :threat => save_of(folds_for(honest_letters[..letter]))
    :courtesy => new_save_of(played(prompt_letters[..letter]).letters)
    :private_note => new_save_of(played(tender_letters[..letter]).letters)
  }

  tab.store(:local, "correspondence", save)
  expect bill_on_desk(tab, letter) == bill
}
