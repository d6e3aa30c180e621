// The words of the clerk's replies.
import ./bills
import ./clerk { Exchange, Unfolding }
import ./promises { Pledge, Verdict, Weighing }
import ./standing { Effect }

pub data Paragraph { words: Text, effect: Effect }

pub data Letter { greeting: Text, paragraphs: List<Paragraph>, closing: Text, signature: Text }

table Tone | greeting: Str       | closing: Str                              | signature: Str {
  cold     | "To the Debtor,"    | "For the firm,"                           | "A. Pell, Clerk"
  formal   | "Dear Account 417," | "Your obedient servant,"                  | "A. Pell"
  friendly | "My dear 417,"      | "Yours sincerely, and I mean the adverb," | "Ambrose Pell"
  smitten  | "Dearest 417,"      | "Yours, with interest,"                   | "Ambrose"
}

table tone_for(trust: Int, fondness: Int) -> Tone {
  0..=1  | 0..=3  => :cold
  5..=10 | 8..=10 => :smitten
  2..=10 | 4..=10 => :friendly
  _      | _      => :formal
}

// He passes over a promise that this letter doesn't touch, unless it's about money.
table remark(pledge: Pledge, verdict: Verdict) -> Str? {
  :money   | :kept     => "And here is the money. I have shown the entry to the whole office."
  :money   | :standing => "Nothing has come yet, but you are civil about it, and I can wait."
  :money   | :strained => "I shook this swan over the blotter, and nothing fell out but more words."
  :money   | :broken   => "I repeated that to Mr. Gall as a fact. I have had to rule it through."
  :manners | :kept     => "I see now that you meant to make amends."
  :manners | :strained => "It is a pity to be sorry so often, and no different."
  :manners | :broken   => "I had thought that we were to be gentler with each other."
  :company | :kept     => "I feared that it was only a way of putting me off. It seems that it wasn't."
  :company | :strained => "Now comes the favour, and I wonder if that is what I was asked for."
  :company | :broken   => "I had my hat brushed on the strength of it. How you must have laughed."
  _        | :standing => none
}

table excuse(unfolding: Unfolding) -> Str {
  :sprang_open => "Your swan was so stout that it sprang a pleat, and I unfolded the rest."
  :suspected   => "After that I wished to know what you were hiding, and I unfolded it."
}

fn weighed(weighing: Weighing) -> Paragraph? {
  promise = weighing.promise
  said = try remark(promise.pledge, weighing.verdict)
  Paragraph {
    words: "On {bills.dates[promise.letter]} you wrote “{promise.words}”. {said}",
    effect: promises.effect(promise.pledge, weighing.verdict),
  }
}

pub fn reply_to(exchange: Exchange) -> Letter {
  // He begins by answering the message that he was sent.
  claim result.paragraphs.first()?.words == exchange.answer

  // The entries in the margin add up to what the letter earned.
  spec written = result.paragraphs
  claim written.sum(part => part.effect.debt) == exchange.change(entry => entry.debt)
  claim written.sum(part => part.effect.trust) == exchange.change(entry => entry.trust)
  claim written.sum(part => part.effect.fondness) == exchange.change(entry => entry.fondness)

  var paragraphs: List<Paragraph> = [
    Paragraph { words: exchange.answer, effect: clerk.effect(exchange.meaning) },
  ]
  paragraphs.append(exchange.weighings.filter_map(weighed))
  if exchange.unfolding is some(unfolding) {
    back = exchange.bill.back
    words = "{excuse(unfolding)} I have seen the back. {back.answer}"
    paragraphs.push(Paragraph { words, effect: back.effect })
  }

  tone = tone_for(exchange.after.standing.trust, exchange.after.standing.fondness)
  Letter { greeting: tone.greeting, paragraphs, closing: tone.closing, signature: tone.signature }
}
