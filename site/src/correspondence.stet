// The letters that have been mailed. Only their pleats, their bills' kinds and the rule that they
// were mailed under are saved, and all the rest is worked out.
import json { Json }
import ./bill { Bill, Kind }
import ./bills
import ./clerk { Account, Exchange }
import ./ending { Ending }
import ./older_saves { Rules }
import ./post
import ./promises
import ./sheet { Fold, Line }
import ./standing { Standing }

// A letter as it's saved. Today's has its bill's kind and the payment rule, and older_saves.stet
// says what it means to lack either.
pub data Mailed { pleats: List<Line> = [], kind: Kind? = none, has_payment_rule: Bool = false }
pub Mailed is Json

pub fn Mailed.fold(self) -> Fold { Fold { pleats: @pleats } }

// The account that a letter arrives at: a new one, or else what the letter before it left.
spec fn account_before(exchanges: [Exchange], letter: Int) -> Account {
  if exchanges.get(letter - 1) is some(previous) { return previous.after }
  Account { standing: Standing { debt: 12, trust: 3, fondness: 0 }, promises: [] }
}

// No other file can write these fields, so no handler can get round these claims.
pub type Correspondence {
  pub readonly letters: List<Mailed>,
  pub readonly exchanges: List<Exchange>,
}
  claim @letters.size == @exchanges.size and @letters.size <= 10
  // Each letter is on the bill that was due, and is saved as that.
  claim every letter, exchange in @exchanges {
    exchange.bill == post.bill_for(
      letter,
      @exchanges.get(letter - 1),
      older_saves.rules_after(@letters.get(letter - 1)),
    )
  }
  claim every letter, mailed in @letters {
    if @letters[0].kind is none {
      mailed.kind is none
    } else {
      mailed.kind == @exchanges[letter].bill.kind
    }
  }
  // So all that `receive` claims holds from the first letter to the last.
  claim every letter, exchange in @exchanges {
    account_before(@exchanges, letter).receive(letter, exchange.bill, @letters[letter].fold())
      == exchange
  }
  claim every letter, exchange in @exchanges {
    exchange.message == exchange.bill.sheet.message(@letters[letter].fold())
  }
  claim every exchange in @exchanges {
    any reading in exchange.bill.readings { reading.sentences.has(exchange.message) }
  }
  // The player is held only to what they really wrote, and to no pledge twice over.
  claim every letter, exchange in @exchanges {
    every promise in exchange.after.promises {
      0 <= promise.letter <= letter
        and promise.words == @exchanges[promise.letter].message
        and promises.pledge_made_by(@exchanges[promise.letter].meaning) == promise.pledge
    }
  }
  claim every exchange in @exchanges {
    exchange.after.promises.all_distinct(promise => promise.pledge)
  }

pub fn Correspondence.new() -> Correspondence { Correspondence { letters: [], exchanges: [] } }

// The rules that the next letter will be mailed under.
pub fn Correspondence.rules(self) -> Rules {
  claim (result == :threats_only) == any mailed in @letters { mailed.kind is none }
  claim result is :todays | :threats_only

  older_saves.rules_after(@letters.last()).from_now_on()
}

pub fn Correspondence.account(self) -> Account { @exchanges.last()?.after else Account {} }

// The bill that's waiting to be answered.
pub fn Correspondence.due(self) -> Bill? {
  claim (result is none) == (@letters.size == 10)

  if @letters.size == bills.in_a_game { return none }
  post.bill_for(@letters.size, @exchanges.last(), older_saves.rules_after(@letters.last()))
}

pub spec fn Correspondence.understands(self, fold: Fold) -> Bool {
  @due() is some(bill)
    and any reading in bill.readings { reading.sentences.has(bill.sheet.message(fold)) }
}

// Whether this could be the next letter: a sentence on the bill that's due, and saved as that.
pub spec fn Correspondence.accepts(self, mailed: Mailed) -> Bool {
  @understands(mailed.fold())
    and if mailed.kind is some(kind) {
      @rules() == :todays and @due()?.kind == kind
    } else {
      @letters.is_empty() or @rules() == :threats_only
    }
}

fn Correspondence.add(edit self, mailed: Mailed) -> Bool {
  claim result == (old self).accepts(mailed)
  claim if result {
    @letters == old @letters + [mailed] and @exchanges[..@exchanges.size - 1] == old @exchanges
  } else {
    identical(self, old self)
  }

  bill = @due() else return false
  if mailed.kind is some(kind) and kind != bill.kind { return false }
  if not older_saves.can_follow(mailed, @letters.last()) { return false }
  exchange = @account().receive(@letters.size, bill, mailed.fold()) else return false
  @letters.push(mailed)
  @exchanges.push(exchange)
  true
}

// The caller says which bill was folded, so that a second click or a stale tab can't answer the
// next one by accident.
pub fn Correspondence.mail(edit self, letter: Int, fold: Fold) -> Bool {
  claim result == (letter == old @letters.size and (old self).understands(fold))
  claim if not result { identical(self, old self) }

  // One letter is added, on the bill that was due, and the earlier ones stay as they were.
  claim if result {
    @letters.size == letter + 1
      and @letters[..letter] == old @letters
      and @exchanges[..letter] == old @exchanges
      and @letters[letter].pleats == fold.pleats
      and @letters[letter].has_payment_rule
      and @exchanges[letter].bill == (old self).due()
  }

  // It's taken as the desk forecast, and the bill that the desk foretold is the next to be due.
  claim if result and (old self).due() is some(bill) {
    (old self).account().receive(letter, bill, fold) == @exchanges[letter]
  }

  claim if result and post.foretold(@exchanges[letter], @rules()) is some(kind) {
    @due()?.kind == kind
  }

  // Whatever was promised or is owed, paying never brings a threat where bills can vary.
  claim if result and @exchanges[letter].meaning == :payment and @rules() == :todays {
    @due()?.kind != :threat
  }

  // An old game keeps its bills to the end, and no new game becomes an old one.
  claim @rules() == (old self).rules()

  if letter != @letters.size { return false }
  bill = @due() else return false
  @add(Mailed { pleats: fold.pleats, kind: @rules().kind_to_save(bill), has_payment_rule: true })
}

// A saved game may have been edited, so its letters are mailed again, as far as they make sense.
pub fn restore(letters: [Mailed]) -> Correspondence {
  // Letters are kept as they were, up to the first that couldn't have been mailed.
  spec kept = result.letters.size
  claim kept <= letters.size and result.letters == letters[..kept]
  claim if kept < letters.size { not result.accepts(letters[kept]) }

  // None is read on a bill that it wasn't folded from.
  claim every letter, exchange in result.exchanges {
    if letters[letter].kind is some(kind) {
      exchange.bill.kind == kind
    } else {
      exchange.bill == bills.chosen(letter, :threat)
    }
  }

  var sent = Correspondence()
  for mailed in letters {
    if not sent.add(mailed) { break }
  }

  sent
}

// So after a reload, and in any other tab, it's the same game, with the same bill due.
pub proof fn restoring_loses_no_letter(sent: Correspondence) {
  claim if restore(sent.letters) returns restored { restored == sent }

  if restore(sent.letters) returns restored {
    same_letters_get_same_replies(restored, sent, restored.letters.size)
  }
}

// The first few letters settle their own bills and replies, whatever comes after them.
pub proof fn same_letters_get_same_replies(one: Correspondence, other: Correspondence, count: Int) {
  require 0 <= count <= one.letters.size and count <= other.letters.size
  require one.letters[..count] == other.letters[..count]

  claim one.exchanges[..count] == other.exchanges[..count]

  if count > 0 { same_letters_get_same_replies(one, other, count - 1) }
}

// In a new game, a player who is civil, keeps their word and owes what he'd vouch for is never
// threatened.
pub proof fn a_good_customer_gets_no_threat(sent: Correspondence) {
  require sent.rules() == :todays

  claim every letter in 1..sent.exchanges.size {
    last = sent.exchanges[letter - 1]
    sent.exchanges[letter].bill.kind != :threat
      or last.meaning == :insult
      or last.after.standing.debt > last.after.standing.trust * 2
      or any weighing in last.weighings { weighing.verdict is not (:kept | :standing) }
  }
}

// Nor is a payment answered with a threat, even in an edited save, if it has the payment rule, as
// every letter that's mailed now does.
pub proof fn a_payment_gets_no_threat(sent: Correspondence) {
  require sent.rules() == :todays

  claim every letter in 1..sent.exchanges.size {
    if sent.exchanges[letter - 1].meaning == :payment
        and sent.letters[letter - 1].has_payment_rule {
      sent.exchanges[letter].bill.kind != :threat
    }
  }
}

pub fn Correspondence.ending(self) -> Ending? {
  claim (result is not none) == (@letters.size == 10)

  // It's the one that the tenth letter's meaning, and the figures after it, have earned.
  claim if result is some(reached) {
    tenth = @exchanges[9]
    reached == ending.decide(tenth.after.standing, tenth.meaning)
  }

  if @letters.size < bills.in_a_game { return none }
  last = try @exchanges.last()
  ending.decide(last.after.standing, last.meaning)
}
