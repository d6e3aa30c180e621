// The state of the game, which is saved in the browser and shared between its tabs.
import json { Json }
import storage
import ./clerk { Account }
import ./correspondence { Correspondence }
import ./sheet { Fold }

data Saved { folds: List<Fold> = [], replies_read: Int = 0 }
Saved is Json

// A tab that was asleep may have missed other tabs' saves, and even a new game. So both of these
// are told the letters that the player has `seen`, and change no game but that one.
fn Saved.mail(edit self, seen: Correspondence, letter: Int, fold: Fold) {
  // The letter goes after those that were mailed, and its reply is left unread.
  spec mailed = correspondence.restore(old @folds).folds
  claim if mailed == seen.folds
      and letter == mailed.size
      and correspondence.is_understood(letter, fold) {
    @folds == mailed + [fold] and @replies_read < @folds.size
  } else {
    identical(self, old self)
  }

  var latest = correspondence.restore(@folds)
  if latest.mail(letter, fold) { self = Saved { folds: latest.folds, replies_read: letter } }
}

fn Saved.put_reply_away(edit self, seen: Correspondence, letter: Int) {
  claim @folds == old @folds
  claim if correspondence.restore(old @folds).folds == seen.folds {
    @replies_read == max(old @replies_read, letter + 1)
  } else {
    identical(self, old self)
  }

  @replies_read = max(@replies_read, letter + 1)
}

live saved = storage.slot("correspondence", Saved {})
live sent = correspondence.restore(@saved.value.folds)

pub live exchanges = @sent.exchanges()
pub live account = @exchanges.last()?.after else Account {}
pub live unread = if @saved.value.replies_read < @exchanges.size { @exchanges.last() } else { none }

// The ending is held back until the last reply has been read.
pub live outcome = if @unread is none { @sent.ending() } else { none }

pub fn mail(letter: Int, fold: Fold) {
  seen = @sent
  @saved.change(it => it.mail(seen, letter, fold))
}

pub fn put_reply_away(letter: Int) {
  seen = @sent
  @saved.change(it => it.put_reply_away(seen, letter))
}

pub fn start_over() { @saved.set(Saved {}) }
