// The state of the game, which is saved in the browser and shared between its tabs.
import json { Json }
import storage
import ./correspondence { Correspondence, Mailed }
import ./sheet { Fold }

const slot_name = "correspondence"

data Saved { letters: List<Mailed> = [], replies_read: Int = 0 }
Saved is Json { letters as "folds" }

// Every save lists its folds, even if there are none. One that has lost the list mustn't get the
// default, and pass for a new game.
fn read_save(text: Str) -> Saved? {
  _ = try json.try_decode<WithFolds>(text)
  json.try_decode<Saved>(text)
}

data WithFolds { folds: List<Fold> }
WithFolds is Json

// A tab that was asleep may have missed other tabs' saves, and even a new game. So each change is
// told the letters that the player has `seen`, and touches no game but that one.
fn Saved.mail(edit self, seen: Correspondence, letter: Int, fold: Fold) -> Bool {
  // The letter goes after those that were mailed, and its reply is left unread.
  spec mailed = correspondence.restore(old @letters)
  claim result
    == (mailed.letters == seen.letters
      and letter == mailed.letters.size
      and mailed.understands(fold))
  claim if result {
    @letters.size == letter + 1
      and @letters[..letter] == mailed.letters
      and @letters[letter].pleats == fold.pleats
      and @letters[letter].has_payment_rule
      and @replies_read < @letters.size
  } else {
    identical(self, old self)
  }

  // It's saved as being on the bill that the player saw.
  claim if result {
    if seen.rules() == :threats_only {
      @letters[letter].kind is none
    } else {
      @letters[letter].kind == seen.due()?.kind
    }
  }

  var latest = correspondence.restore(@letters)
  if latest.letters != seen.letters { return false }
  proof correspondence.same_letters_get_same_replies(latest, seen, seen.letters.size)
  if not latest.mail(letter, fold) { return false }
  self = Saved { letters: latest.letters, replies_read: letter }
  true
}

fn Saved.put_reply_away(edit self, seen: Correspondence, letter: Int) {
  claim @letters == old @letters
  claim if correspondence.restore(old @letters).letters == seen.letters {
    @replies_read == max(old @replies_read, letter + 1)
  } else {
    identical(self, old self)
  }

  if correspondence.restore(@letters).letters == seen.letters {
    @replies_read = max(@replies_read, letter + 1)
  }
}

fn Saved.start_over(edit self, seen: Correspondence) -> Bool {
  claim result == (correspondence.restore(old @letters).letters == seen.letters)
  claim if result { @letters.is_empty() } else { identical(self, old self) }

  if correspondence.restore(@letters).letters != seen.letters { return false }
  self = Saved {}
  true
}

pub type Damage = unreadable | cut_short(kept: Int)

// `found` is the last save that this tab could read. If that's spoiled while the tab is open, it
// plays on from there and loses nothing.
fn damage_to(found: Saved?, is_unreadable: Bool) -> Damage? {
  claim (result == :unreadable) == (found is none and is_unreadable)

  // The player is told just when a letter is lost, and truly how many are left.
  claim if found is some(readable) {
    restored = correspondence.restore(readable.letters).letters
    if restored == readable.letters { result is none } else { result == :cut_short(restored.size) }
  }

  claim if found is none and not is_unreadable { result is none }

  save = found else return if is_unreadable { :unreadable } else { none }
  kept = correspondence.restore(save.letters).letters.size
  if kept < save.letters.size { :cut_short(kept) } else { none }
}

live saved = storage.slot(slot_name, Saved {}, from_text: read_save)

pub live sent = correspondence.restore(@saved.value.letters)
pub live damage = damage_to(@saved.found, @saved.is_unreadable)
pub live exchanges = @sent.exchanges
pub live account = @sent.account()
pub live rules = @sent.rules()
pub live due = @sent.due()
pub live unread = if @saved.value.replies_read < @exchanges.size { @exchanges.last() } else { none }

// The ending is held back until the last reply has been read.
pub live ending = if @unread is none { @sent.ending() } else { none }

// Returns false if the game has moved on in another tab, and this one has only now caught up.
pub fn mail(letter: Int, fold: Fold) -> Bool {
  seen = @sent
  clear_unreadable_save()
  is_mailed = @saved.change(it => it.mail(seen, letter, fold))
  discard_copies()
  is_mailed
}

pub fn put_reply_away(letter: Int) {
  seen = @sent
  @saved.change(it => it.put_reply_away(seen, letter))
  discard_copies()
}

// Returns false, and erases nothing, if the letters are no longer the ones that were `seen`.
pub fn start_over(seen: Correspondence) -> Bool {
  clear_unreadable_save()
  is_erased = @saved.change(it => it.start_over(seen))
  discard_copies()
  is_erased
}

// A slot won't write over text that it can't read with a new game, or if it has no room for a copy.
fn clear_unreadable_save() {
  @saved.read_again()
  if @damage == :unreadable { _ = Storage.set(:local, slot_name, none) }
}

// A slot copies a damaged save aside as it writes over it, and no copy is to be kept.
fn discard_copies() {
  for suffix in ["unread", "replaced"] { _ = Storage.set(:local, "{slot_name}.{suffix}", none) }
}
