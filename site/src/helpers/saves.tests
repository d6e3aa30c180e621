// Makes saves, opens them and reads them back. In those that it makes, every reply has been read.
import json { Json }
import test_tabs { BrowserTab, open_tab }
import ../bill { Bill }
import ../bills
import ../correspondence { Mailed }
import ../sheet { Fold }
import ./games { new_game, old_game_folds }
import ./player { play }
import ./samples { honest_letters, prompt_letters, tender_letters }
import ./screen { bill_on_desk }

data Save { folds: List<Mailed>, replies_read: Int }
Save is Json

// This is how a game was saved before bills could vary.
data OldSave { folds: List<Fold>, replies_read: Int }
OldSave is Json

pub fn new_game_save(sentences: [Text]) -> Text {
  json.encode(Save { folds: new_game(sentences).letters, replies_read: sentences.size })
}

pub fn old_game_save(sentences: [Text]) -> Text { old_game_save_of(old_game_folds(sentences)) }

// The folds needn't make sentences.
pub fn old_game_save_of(folds: [Fold]) -> Text {
  json.encode(OldSave { folds, replies_read: folds.size })
}

pub fn open_save(text: Str) -> BrowserTab {
  tab = open_tab("/")
  tab.store(:local, "correspondence", text)
  tab.reload()
  tab
}

pub fn open_new_game(sentences: [Text]) -> BrowserTab { open_save(new_game_save(sentences)) }

pub fn open_old_game(sentences: [Text]) -> BrowserTab { open_save(old_game_save(sentences)) }

// Only its first letter is from a save, and the rest are folded and mailed on the page.
pub fn play_old_game(sentences: [Text]) -> BrowserTab {
  tab = open_old_game(sentences[..1])
  play(tab, sentences[1..], from: 1)
  tab
}

// Puts a bill on the desk, by opening a game that has come to it.
pub fn turn_to(tab: BrowserTab, bill: Bill) {
  letter = bills.dates.find(bill.date) else panic("it has no place")
  save = match bill.kind {
    :ordinary | :threat => old_game_save(honest_letters[..letter])
    :courtesy => new_game_save(prompt_letters[..letter])
    :private_note => new_game_save(tender_letters[..letter])
  }

  tab.store(:local, "correspondence", save)
  expect bill_on_desk(tab, letter) == bill
}

pub fn saved_letters(tab: BrowserTab) -> List<Mailed> {
  text = tab.stored(:local, "correspondence") else return []
  json.decode<Save>(text).folds
}

pub fn saved_folds(tab: BrowserTab) -> List<Fold> {
  saved_letters(tab).map(mailed => mailed.fold())
}
