// The state of the game, which is saved in the browser and shared between its tabs.
import json { Json }
import storage
import ./clerk { Account }
import ./correspondence { Correspondence }
import ./sheet { Fold }

data Saved { folds: List<Fold> = [], replies_read: Int = 0 }
Saved is Json

// A tab that was asleep may have missed other tabs' saves, and even a new game. So each change is
// told the letters that the player has `seen`, and touches no game but that one.
fn Saved.mail(edit self, seen: Correspondence, letter: Int, fold: Fold) -> Bool {
  // The letter goes after those that were mailed, and its reply is left unread.
  spec mailed = correspondence.restore(old @folds).folds
  claim result
    == (mailed == seen.folds
      and letter == mailed.size
      and correspondence.is_understood(letter, fold))
  claim if result {
    @folds == mailed + [fold] and @replies_read < @folds.size
  } else {
    identical(self, old self)
  }

  var latest = correspondence.restore(@folds)
  if latest != seen or not latest.mail(letter, fold) { return false }
  self = Saved { folds: latest.folds, replies_read: letter }
  true
}

fn Saved.put_reply_away(edit self, seen: Correspondence, letter: Int) {
  claim @folds == old @folds
  claim if correspondence.restore(old @folds).folds == seen.folds {
    @replies_read == max(old @replies_read, letter + 1)
  } else {
    identical(self, old self)
  }

  if correspondence.restore(@folds) == seen { @replies_read = max(@replies_read, letter + 1) }
}

fn Saved.start_over(edit self, seen: Correspondence) -> Bool {
  claim result == (correspondence.restore(old @folds).folds == seen.folds)
  claim if result { @folds.is_empty() } else { identical(self, old self) }

  if correspondence.restore(@folds) != seen { return false }
  self = Saved {}
  true
}

live saved = storage.slot("correspondence", Saved {})
live sent = correspondence.restore(@saved.value.folds)

pub live exchanges = @sent.exchanges()
pub live account = @exchanges.last()?.after else Account {}
pub live unread = if @saved.value.replies_read < @exchanges.size { @exchanges.last() } else { none }

// The ending is held back until the last reply has been read.
pub live outcome = if @unread is none { @sent.ending() } else { none }

// Returns false if the game has moved on in another tab, and this one has only now caught up.
pub fn mail(letter: Int, fold: Fold) -> Bool {
  seen = @sent
  @saved.change(it => it.mail(seen, letter, fold))
}

pub fn put_reply_away(letter: Int) {
  seen = @sent
  @saved.change(it => it.put_reply_away(seen, letter))
}

// Returns false just as `mail` does.
pub fn start_over() -> Bool {
  seen = @sent
  @saved.change(it => it.start_over(seen))
}
