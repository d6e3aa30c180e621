// The state of the game, which is saved in the browser and shared between its tabs.
import json { Json }
import storage
import ./clerk { Account }
import ./correspondence
import ./sheet { Fold }

data Saved { folds: List<Fold> = [], replies_read: Int = 0 }
Saved is Json

live saved = storage.slot("correspondence", Saved {})
live sent = correspondence.restore(@saved.value.folds)

pub live exchanges = @sent.exchanges()
pub live account = @exchanges.last()?.after else Account {}
pub live unread = if @saved.value.replies_read < @exchanges.size { @exchanges.last() } else { none }

// The ending is held back until the last reply has been read.
pub live outcome = if @unread is none { @sent.ending() } else { none }

pub fn mail(letter: Int, fold: Fold) {
  @saved.change(it => {
    var latest = correspondence.restore(it.folds)
    if latest.mail(letter, fold) { it = Saved { folds: latest.folds, replies_read: letter } }
  })
}

pub fn put_reply_away(letter: Int) {
  @saved.change(it => it.replies_read = max(it.replies_read, letter + 1))
}

pub fn start_over() { @saved.set(Saved {}) }
