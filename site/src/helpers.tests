import test_tabs { BrowserTab, wait }
import ./bills
import ./sheet { Fold }

// The lightest fold that makes a bill say this sentence.
pub fn fold_for(letter: Int, sentence: Str) -> Fold {
  sheet = bills.all[letter].sheet
  folds = sheet.folds().filter(fold => sheet.message(fold) == sentence)
  folds.min_by(fold => fold.pleats.size) else panic("no fold says that")
}

pub fn fold_to(tab: BrowserTab, letter: Int, sentence: Str) {
  for line in fold_for(letter, sentence).pleats {
    match line {
      :row(row) => tab.click("Pleat row {row + 1}")
      :column(column) => tab.click("Pleat column {column + 1}")
    }
  }
}

pub fn send(tab: BrowserTab, letter: Int, sentence: Str) {
  fold_to(tab, letter, sentence)
  tab.click("Mail it")
}

pub fn read_on(tab: BrowserTab, button: Str = "Open the next bill") {
  wait(600ms)
  tab.click(button)
}

// Answers the bills from the first, and puts each reply away.
pub fn play(tab: BrowserTab, sentences: List<Text>) {
  for letter, sentence in sentences {
    send(tab, letter, sentence)
    read_on(tab, button: if letter < 9 { "Open the next bill" } else { "Wait for the knock" })
  }
}

pub const honest_letters: List<Text> = [
  "I will pay",
  "please accept two pounds enclosed",
  "you will have every penny by Easter",
  "take the spoons and the kettle for your tea",
  "I beg your pardon for everything",
  "here is two pounds have mercy",
  "I promise you two pounds a week",
  "I have the money and it is enclosed",
  "I plead guilty to everything at once",
  "forgive the debt",
]

pub const loving_letters: List<Text> = [
  "I will pay",
  "please accept two pounds enclosed",
  "I regret this delay",
  "I have one chair left and you",
  "will you have dinner with me",
  "your letters keep me warm all winter",
  "I promise you two pounds a week",
  "I have the money and it is enclosed",
  "you are the one thing I hope for",
  "I love you still",
]

pub const faithless_letters: List<Text> = [
  "I will pay",
  "this second notice will be ignored",
  "come for a walk on Sunday",
  "I have one chair left",
  "I beg your pardon",
  "your letters make good kindling",
  "I promise you",
  "stay to supper",
  "the law is an ass",
  "I love you",
]
