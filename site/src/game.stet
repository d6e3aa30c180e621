// The state of the game, which is saved in the browser and shared between its tabs.
import json { Json }
import storage
import ./clerk { Account }
import ./correspondence
import ./sheet { Fold }

data Saved { folds: List<Fold> = [], replies_read: Int = 0 }
Saved is Json

fn Saved.mail(edit self, letter: Int, fold: Fold) {
  // The letter goes after those that were mailed, and its reply is left unread.
  spec mailed = correspondence.restore(old @folds).folds
  claim if letter == mailed.size and correspondence.is_understood(letter, fold) {
    @folds == mailed + [fold] and @replies_read < @folds.size
  } else {
    identical(self, old self)
  }

  var latest = correspondence.restore(@folds)
  if latest.mail(letter, fold) { self = Saved { folds: latest.folds, replies_read: letter } }
}

live saved = storage.slot("correspondence", Saved {})
live sent = correspondence.restore(@saved.value.folds)

pub live exchanges = @sent.exchanges()
pub live account = @exchanges.last()?.after else Account {}
pub live unread = if @saved.value.replies_read < @exchanges.size { @exchanges.last() } else { none }

// The ending is held back until the last reply has been read.
pub live outcome = if @unread is none { @sent.ending() } else { none }

pub fn mail(letter: Int, fold: Fold) { @saved.change(it => it.mail(letter, fold)) }

pub fn put_reply_away(letter: Int) {
  @saved.change(it => it.replies_read = max(it.replies_read, letter + 1))
}

pub fn start_over() { @saved.set(Saved {}) }
