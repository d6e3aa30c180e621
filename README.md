# Fold Before Sending

You owe Gall & Wormwood twelve pounds, and you can't afford paper, so you reply on their bills. Pleat
away rows and columns until a demand becomes an apology, a promise or an invitation to dinner, and
mail it as a swan. Mr. Pell, the clerk, writes back. Ten exchanges end in ruin, forgiveness or romance.

    stet run --watch    # serves it at http://127.0.0.1:8080, with Node 22.15 or later
    stet test --scripts # some of the tests need Chromium
    stet prove

It's written in Stet, whose pages are experimental. It has been tried only in Chromium.

## Playing
- Press a red arrow to pleat its row or column, and press the pleat to let it out. You can also drag a
  phrase sideways, or up and down.
- Each Hint rings one more phrase of a sentence, and gives its words under the list. Hints cost nothing.
- If all of the bill's rows are in view, Hint leaves the page still. Otherwise it brings the bill into view, and
  for two seconds a tap on the same spot can't mail the letter or change the fold. The two seconds begin again with
  each tap there or on a Hint. The keyboard, and taps anywhere else, work at once.
- Mr. Pell answers the words that you sent, even if he unfolds the swan. What a letter earns depends on
  its meaning, and not on its wording.
- Press a swan on the river to read that exchange again, and to see its bill as you folded it. The
  collected letters at the end name each one's bill.
- "The small print" explains what each meaning earns, promises, unfolding, which bill comes and the endings.
- On a phone, the pleat count is just under the bill.
- If the browser's text is large, the bill grows taller, and a phrase grows until its widest word fills its place.
- Mailed letters are saved in the browser.
- If the save can't be read, a notice says so, and it's a new game. If only its first letters can be
  restored, the notice says how many. Opening the page leaves the save as it was. Mailing a letter or
  starting over replaces it, and no copy is kept. Dismiss hides the notice in that tab until a reload.
- A tab that's already open when its save becomes unreadable plays on without a notice, and saves its
  letters again with its next move.
- The ledger says which ending you're drifting toward. It holds out romance only if you'd still have the
  trust for it once a loving word had been weighed against your promises. On the tenth bill, if
  it holds out forgiveness, it says whether that depends on keeping your promise to pay. If it says ruin,
  your last letter may still save you.
- On the tenth bill, if the ledger holds out forgiveness or romance and the letter as it's folded would end in Ruin,
  the desk's forecast ends with "This would end in ruin." You can still mail it.
- On the tenth bill, a plea strains an open promise to pay. The other two promises cost nothing by being
  open at the end. Saved games are judged by today's rules, even finished ones, but keep the bills that came.
- Tabs share one game. If a tab has fallen behind, pressing Mail, opening the next bill or starting over
  only brings it up to date.
- Starting over erases only the game that you were asked about. If the mailed letters have changed since the question
  came up, nothing is erased, and a warning says so. Putting a reply away isn't a change.

## Which bill comes
There are eighteen bills, and a game has ten. Bills 5, 6, 8 and 9 each come as a *threat*, a *courtesy* or a
*private note*, with the same date. Each kind has its own paper, and is named on the desk. Go by the letter
just before, and the ledger after it, pencil included. The first rule that fits decides.
1. If that letter was an insult, or strained or broke a promise, the threat comes.
2. If fondness is 6 or more, the private note comes.
3. If that letter was a payment, or you owe no more than he'd vouch for, the courtesy comes.
4. Otherwise the threat comes.

- Any payment counts, whatever its words, the debt, your promises or the pencil. A payment on bill 4 decides
  bill 5, and one on bill 8 decides bill 9. The thanks aren't carried forward from bill 2 or 6, and a courtesy
  doesn't mean that you'll be forgiven.
- On bills 4, 5, 7 and 8, the desk's forecast ends by saying which will come next.
- A courtesy offers the meanings of its threat. So does a private note, except that it has no plea, and has
  both an invitation and an endearment. On both, every meaning has a sentence that stays shut, and the hints
  lead to it.
- No bill, reply or ending speaks of a bill that didn't come. In Ruin the bailiffs knock whether or not
  their notice came, and it isn't mentioned.
- A game that was saved before bills could vary, with at least one letter, gets the threats to its end, and
  only the small print says so. The desk says nothing of what comes next. Any new game follows the four
  rules, and so does an old save with no letter that can be kept.
- The old third rule didn't name payments. A letter that was mailed under it still brings the bill that the
  desk foretold, which may be a threat, even if that bill is yet to be answered. So its game loses no letter,
  and brings no notice. Every letter that's mailed in that game from now on follows the four rules above.
- If a save holds a letter from a bill that wouldn't have come, that letter and the later ones are lost,
  with the usual notice, even if its pleats would make a sentence on the other bill.

## Limits
- Mr. Pell has no grammar, only a list of sentences for each bill, so he refuses some plain English.
- A half-folded bill isn't saved. A reload loses its pleats, its hints and the sentences found so far.
- A finger dragged up or down scrolls the page, so on a touch screen a row is pleated by its arrow.
- On the tenth bill, the ledger can say ruin when keeping your promise to pay would still bring forgiveness. It doesn't
  say so, and the desk then adds no warning to any letter.
- If two tabs mail in the same instant, one of the two letters can be lost without a notice.
- One misspelled word in a save, such as a bill's kind, can make all of it unreadable, even the sound letters before it.
- Damage that leaves a save sound, as by turning one letter into another that could be mailed, brings no
  notice. A game counts as old if its first letter is saved without its bill's kind, even through damage.
- A page from before bills could vary doesn't know the kinds. If one is still open, and is played on, it
  saves a new game as an old one, and reads its pleats on the threats. Reload such a tab first.
- Likewise, a page from before payments were thanked goes by the old third rule. It reports a letter on a
  courtesy that only a payment earned as damage, and loses it if it's played on. Reload such a tab too.
  Neither page tells you to, and going back to an earlier release loses letters in the same way.
- Each letter is now saved with a mark to say that it has the new third rule. One that loses the mark, to
  that page or through damage, counts as mailed under the old rule, so a payment may then bring a threat, with no notice.
- A word's width is estimated from its letters, with room to spare, and is tested only in Liberation Serif. With
  large text, a much broader typeface, such as DejaVu Serif, can still be cut off.
- A hint lets no pleat out, so a ringed phrase that you've folded away stays hidden.

## The rules, and what's proved
An *old game* is one that was begun before bills could vary, and any other is a *new game*. An *unmarked letter*
was mailed before payments were thanked, or has lost its mark as the limits above describe.

| Rule | Proved | Only tested |
|-|-|-|
| The message is exactly the visible phrases, in reading order. | A letter's message is every phrase outside the pleats, and no other, row by row from the left. The letterhead isn't a phrase. | That the paper on the screen shows those same phrases, and the spaces between them. |
| Only a sentence that the clerk understands can be mailed. | A fold is accepted just when it's for the bill that's due, and its message is one of that bill's sentences. No game holds any other letter, even one restored from an edited save. | The Mail button, and two tabs at once. |
| The four rules decide which bill comes. | In a new game, bills 5, 6, 8 and 9 are of the kind that the rules give, and keep their dates. After an unmarked letter, the third rule goes by the debt alone. The other six bills never vary, and nor does any in an old game. A player who is civil, keeps their word and owes no more than he'd vouch for gets no threat in a new game. | That all eight alternatives can be reached. Their meanings, sentences, hints and pencil. Each kind's paper and its word on the desk, and the bills on the swans and in the collected letters. |
| A payment is never answered with a threat. | In a new game, the bill after a payment that you mail is never a threat, whatever was promised, owed or pencilled. That holds in a restored save too, unless the payment is unmarked. | That the desk shows the bill that's due. Which sentences are payments. |
| The desk foretells the next bill. | The forecast ends by naming a kind on bills 4, 5, 7 and 8 of a new game. Once that letter is mailed, a bill of that kind is due. | That the desk shows that forecast, and names no kind on other bills or in an old game. |
| Nothing speaks of a bill that didn't come. | Nothing. | That no later bill, answer or pencil has the title of a bill that may not come, or its listed words. The rest, with the endings and his remarks on promises, was judged by reading. |
| Every bill allows at least three meanings. | Each of the eighteen has folds for three or more different meanings. The build finds them by trying every fold. | That every listed sentence can be folded, and has one meaning. That each fold in site/src/golden/released_letters.txt keeps its words and its meaning, so that old saves still open. |
| He answers only the words that were sent. | A reply begins with the answer that the bill lists for your message. | That no answer repeats a word that was folded away, apart from common ones and some listed phrases of his own. That an endearment without "you" shares an answer with one that has it only if it's listed as fitting, which was judged by reading. An answer can still lean on other hidden words without repeating them, and only the cases that were noticed are tested. |
| Replies weigh the meaning against earlier promises. | Each letter is weighed against every promise that the earlier ones left open. Its meaning keeps, strains or breaks each of them, or leaves it standing, as the small print says. A promise is dropped just when it's kept or broken. You're held only to words that you sent, and to no pledge twice over. | Which pledge each meaning makes, and that the reply quotes the promise. |
| A promise to pay is called in at the end. | If one is open at the last bill, any letter but a payment gets an entry against your trust, and is unfolded. | The desk's warning, and that the reply quotes the promise. |
| The ledger follows the letters. | It opens at £12, trust 3 and fondness 0. A letter moves it by the entries for its meaning, its verdicts and the pencil if that was seen, and by nothing else. The debt stops at nothing, and marks at 0 and 10. The reply's margin adds up to those entries. A kept promise's entry is a gain, and a strained or broken one's is a loss. | The size of every entry, and which entries count as a gain or a loss. |
| The clerk sometimes unfolds a letter. | He does so just when it has more pleats than its paper holds, or it strains or breaks a promise. A pleat that a save lists twice, or for a line that the bill hasn't got, changes nothing in how he takes it. | What he makes of the pencil on the back, and the warning before you mail. |
| Ten exchanges lead to one of three endings. | There's an ending just when ten letters have been sent, and it's decided by the tenth letter and the figures after it. Romance takes fondness 8, trust 5 and a loving last letter. Otherwise you're forgiven if you owe at most £2 for each mark of trust, and ruined if you owe more. Better figures never give a worse ending. | That all three endings can be reached, and that a promise to pay can always be kept with the next letter. |
| The desk's advice is true. | If it says that Mr. Pell would find no reply, no further pleats make one. If it says to keep folding, one can be made without letting a pleat out. | The hints, the forecast of what a letter will do, and which words go with each piece of advice. |
| The ledger's outlook can be trusted. | On the last bill, its good news comes true. If it says romance, any invitation or endearment brings that. If it says forgiveness, any payment or plea does. If it adds "if you keep your promise to pay", as it does on no other bill, you have that promise, any payment brings forgiveness and any plea brings ruin. Ruin means only that you now owe more than he'd vouch for, so the last letter may still bring either other ending. At fondness 8 and trust 5 it says romance, unless you have a promise to pay. On earlier bills it's just a guide. | Which words go with each outlook. |
| No last letter ruins you unwarned. | If a game ends in Ruin, then on the tenth bill either the ledger's outlook was ruin, or that letter's forecast ended with the warning. No forecast ends with it on another bill, for a letter that brings another ending, or if the outlook is already ruin. | That the desk shows that forecast, and works it out from the account that the ledger shows. |
| A mailed letter stays mailed, on its own bill. | A save that can be read is restored up to the first letter that couldn't have been mailed, so a sound one, old or new, is restored whole. The same letters give the same bills and replies. No letter is restored on a kind of bill other than the one that it was saved with. Mailing adds one letter after the restored ones, on the bill that was due, or else changes nothing. Putting a reply away keeps the letters. A tab changes a readable save only if it holds the game that the tab has seen. Only mailing, putting a reply away and starting over write to the save, and the page starts over only after asking. | Writing and reading the browser's storage, including two saves from before bills could vary and two from before payments were thanked, clearing a save only if it can't be read, and which letters a tab says that it has seen. |
| Starting over erases only the game that you were asked about. | A readable save is erased just when the letters that can be restored from it are the ones that the page names. | That the page names the letters that were there when it asked, and warns otherwise. That's tried with every run of up to three moves in another tab. |
| You're told if a save has lost letters. | For a save that can be read, damage is reported just when a letter isn't restored, with the number that were. A missing save is never reported, and an unreadable one is, unless the tab still has an earlier one. | Which saves can be read, the notice and when it goes, and that no copy is kept. |
| The small print gives the rules. | Nothing. Its charges, marks, promises and numbers are written from the rules' own tables and constants. | Its words about those. The ones about unfolding, about which letters are loving and about which bill comes are written by hand. |
| Asking for a hint never mails a letter or undoes a fold. | Nothing. | Three taps on where each Hint was, on bills 1 and 4, at every 35 pixels of scrolling on four shapes of screen. That the page is still if the rows were in view, and that Mail works again afterward. |
| The desk fits a phone. | Nothing. | At 390 by 660, for all eighteen bills: that no phrase is too tall for its place, nothing scrolls sideways, the bill and its pleat count fit together, and each Hint on the flat bill leaves its rings in view. |
| Large text cuts no phrase off. | Nothing. | By test/large_text.mjs, at 390 wide and each font size from 16 to 24: that every phrase on the eighteen bills is whole and has grown, and that no bill scrolls sideways. At 24, nor do the endings, or the replies and dialogs that it opens. |

The proofs stop at the values that the page is given. How game.stet passes them to the views, and what
the views draw, is tested by clicking at random and by playing whole games in two tabs. A proof says
nothing about a call that panics, as on an overflow, which is checked at run time. That a bill is a
rectangle is checked as it's built.

The proofs about saves don't cover the browser's storage. If that's full or blocked, a notice says so, and the
letters that weren't saved last only until a reload.

## The code
It's all in site/src.

| | |
|-|-|
| Rules, with no vars or views | sheet, bill, standing, promises, clerk, post, ending, correspondence, pinch |
| Words | early_bills, late_bills, courtesies and private_notes, listed in bills; voice for the replies; advice for the desk and the ledger; terms for the small print |
| State | game, which saves the folds that were mailed, each with its bill's kind and its third rule, and works out the rest |
| Views | app, desk, paper, finds, reply, ledger, river, scenery, swan, finale, small_print, damage |

To add a sentence, put it in a reading whose answer fits it, or give it a reading of its own. Then add its
fold to golden/released_letters.txt.

The page uses Stet's look, dialogs, tooltips, toasts and icons. It leaves extra/data_table, since the bill is a
picture of paper and has no records to sort or filter. It leaves extra/undo, since a pleat is undone
by pressing it, and a mailed letter is meant to stay mailed. The notice of a damaged save is the look's
alert and not a toast, since it may stay for a whole bill, and would cover part of the desk on a phone.
