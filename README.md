# Fold Before Sending

This is a word puzzle and a short story, played in a browser. You owe Gall & Wormwood twelve pounds, and you
can't afford paper, so you reply on their bills. Pleat away rows and columns until a demand becomes an apology,
a promise or an invitation to dinner, and mail it as a swan. Mr. Pell, the clerk, writes back. Ten exchanges
end in ruin, forgiveness or romance.

To start it, you need Stet, and Node 22.15 or later. Run this in the project's folder, and open
http://127.0.0.1:8080.

    stet run --watch

## How to play
Press a red arrow to pleat its row or column, and press the pleat to let it out. You can also drag a phrase
sideways, or up and down. Your message is exactly the phrases that still show, row by row from the left, without
the letterhead. You can mail it once it's a sentence that Mr. Pell understands.

### A first letter
A new game opens with this bill.

| | Column 1 | Column 2 | Column 3 |
|-|-|-|-|
| Row 1 | **I** | am | writing about your debt |
| Row 2 | **will** | you kindly | settle it |
| Row 3 | not | one penny | has reached us |
| Row 4 | **pay** | twelve pounds | to this office |
| Row 5 | so | sorry | to trouble you |

Press the arrows beside rows 3 and 5, and those above columns 2 and 3. The bill now reads "I will pay", and the
desk says "Mr. Pell will take this as a promise. It binds you to pay." Press "Mail it", and he replies.

> Dear Account 417,
>
> Your undertaking is received, as is our own stationery. Most people supply their own. I have stood it on the
> inkwell, where it can remind us both.
>
> Your obedient servant,
> A. Pell

The margin of his reply says "Debt +£1" and "Trust +1". The ledger now shows that you owe £13, with trust 4 and
fondness 0, and that he'd vouch for £8. It lists your promise "to pay", and says "This is drifting toward ruin.
Owe less, or win him over." Press "Open the next bill" to go on.

### Finding your way
- Every bill allows at least three meanings, which are listed with it. Each press of a Hint rings one more phrase
  of a sentence, and gives its words under the list. Hints cost nothing.
- The desk says whether to keep folding or to let a pleat out. Once you have a sentence, it forecasts what that
  will do.
- Press a swan on the river to read that exchange again, and to see its bill as you folded it. The collected
  letters at the end name each one's bill.
- "The small print" explains the rules, and gives what each meaning earns and what it does to each promise.

## The rules
### The ledger and your promises
- The ledger opens at £12, trust 3 and fondness 0. The debt stops at nothing, and the marks stop at 0 and 10. He'd
  vouch for £2 for each mark of trust.
- A letter moves the ledger by its meaning, by what it does to your promises, and by the pencil on the back if he
  sees that. Nothing else counts, not even its wording. The reply's margin lists these entries.
- A letter may promise to pay, to mend your ways or to keep him company. You're held only to words that you sent,
  and to no promise twice over.
- Each later letter keeps, strains or breaks each open promise, or leaves it standing. Keeping one is a gain, and
  straining or breaking one is a loss. A promise is dropped just when it's kept or broken.
- He unfolds a letter, and sees the pencil, just when it has more pleats than its paper holds, or it strains or
  breaks a promise. Even then, he answers only the words that you sent.

### Which bill comes
There are eighteen bills, and a game has ten. Bills 5, 6, 8 and 9 each come as a *threat*, a *courtesy* or a
*private note*, with the same date, and the other six never vary. Each kind has its own paper, and is named on
the desk. Go by the letter just before, and the ledger after it, pencil included. The first rule that fits decides.
1. If that letter was an insult, or strained or broke a promise, the threat comes.
2. If fondness is 6 or more, the private note comes.
3. If that letter was a payment, or you owe no more than he'd vouch for, the courtesy comes.
4. Otherwise the threat comes.

Any payment counts, whatever its words, the debt, your promises or the pencil. The thanks aren't carried forward
from bill 2 or 6, and a courtesy doesn't mean that you'll be forgiven.
- On bills 4, 5, 7 and 8 alone, the forecast ends by saying which kind will come next.
- A courtesy offers the meanings of its threat. So does a private note, except that it has no plea, and has both
  an invitation and an endearment. On both, every meaning has a sentence that stays shut, and the hints lead to it.
- No bill, reply or ending speaks of a bill that didn't come. In Ruin the bailiffs knock whether or not their
  notice came.

### The ending
- The ending comes after the tenth letter. Romance takes fondness 8, trust 5 and a loving last letter, which is an
  invitation or an endearment. Otherwise you're forgiven if you owe no more than he'd vouch for, and ruined if you
  owe more.
- The tenth bill calls in a promise to pay, so any letter but a payment, even a plea, then costs trust and is
  unfolded. The other two promises cost nothing by being open at the end.
- If the ledger holds out forgiveness or romance, and the tenth letter as it's folded would end in Ruin, the
  forecast ends with "This would end in ruin." You can still mail it.

The ledger's *outlook* says which ending you're drifting toward. It's just a guide until the tenth bill.

| It says | When | On the tenth bill |
|-|-|-|
| Romance | You have the figures for it, and still would once a loving word had been weighed against your promises. | Any loving letter brings it. |
| Forgiveness | Failing that, you owe no more than he'd vouch for. | Any payment or plea brings it. |
| Forgiveness, if you keep your promise to pay | The same, but it's the tenth bill, and forgiveness depends on that promise. | Any payment brings it, and any plea brings ruin. |
| Ruin | Failing those, you owe more than he'd vouch for. | The last letter may still bring either other ending. |

### Saves and tabs
- Mailed letters are saved in the browser. If its storage is full or blocked, a notice says so, and the letters
  that weren't saved last only until a reload.
- A save is restored up to the first letter that couldn't have been mailed. That includes a letter from a bill
  that wouldn't have come, even if its pleats make a sentence on the other bill. A pleat that's listed twice, or
  for a line that the bill hasn't got, changes nothing.
- If letters are lost, a notice says how many were kept. If the save can't be read, the notice says so, and it's a
  new game. Dismiss hides the notice in that tab until a reload.
- Opening the page leaves a damaged save as it was. Mailing or starting over replaces it, and no copy is kept.
- A tab that's already open when its save becomes unreadable plays on without a notice, and saves its letters
  again with its next move.
- Tabs share one game. If a tab has fallen behind, pressing Mail, opening the next bill or starting over only
  brings it up to date.
- Starting over asks first, and erases only the game that you were asked about. If the mailed letters have changed
  since then, nothing is erased, and a warning says so. Putting a reply away isn't a change.

### Small screens and large text
- Hint leaves the page still if all of the bill's rows are in view. Otherwise it brings the bill into view, and for
  two seconds a tap on the same spot can't mail the letter or change the fold. The two seconds begin again with
  each tap there or on a Hint. The keyboard, and taps anywhere else, work at once.
- On a phone, the pleat count is just under the bill.
- If the browser's text is large, the bill grows taller, and a phrase grows until its widest word fills its place.

## Limits
- Stet's pages are experimental, and this one has been tried only in Chromium.
- Mr. Pell has no grammar, only a list of sentences for each bill, so he refuses some plain English.
- A half-folded bill isn't saved. A reload loses its pleats, its hints and the sentences found so far.
- A hint lets no pleat out, so a ringed phrase that you've folded away stays hidden.
- A finger dragged up or down scrolls the page, so on a touch screen a row is pleated by its arrow.
- On the tenth bill, the outlook can be ruin when keeping your promise to pay would still bring forgiveness. It
  doesn't say so, and the desk then adds no warning to any letter.
- If two tabs mail in the same instant, one of the two letters can be lost without a notice.
- One misspelled word in a save, such as a bill's kind, can make all of it unreadable, even the sound letters
  before it. Damage that leaves a save sound, as by turning one letter into another that could be mailed, brings
  no notice.
- A word's width is estimated from its letters, with room to spare, and is tested only in Liberation Serif. With
  large text, a much broader typeface, such as DejaVu Serif, can still be cut off.

## What's proved, and what's only tested
`stet prove` proves the middle column for every game that's begun today. `stet test --scripts` runs the tests,
some of which need Chromium.

| Subject | Proved | Only tested |
|-|-|-|
| The message | It's just the phrases outside the pleats, in reading order. | The paper shows those phrases, and the spaces between them. |
| Mailing | A fold is accepted just when it's a sentence of the bill that's due. | The Mail button follows that, with two tabs too. |
| Three meanings | Each of the eighteen bills has folds for three or more. | Every listed sentence can be folded, and has one meaning. |
| His answer | A reply begins with the answer that's listed for your message. | No answer repeats a hidden word, except common ones and some listed as his own. |
| The ledger | Its opening, its limits and what moves it are as above, and the margin adds up. | Each entry has the right size, and counts as a gain or a loss. |
| Promises | Each is weighed, dropped or called in as the rules say. | Each meaning makes the right promise, and the reply quotes it. |
| Unfolding | He unfolds just when the rules say, and ignores stray pleats in a save. | The desk warns of it, and he answers the pencil. |
| Which bill comes | The four rules decide its kind, and it keeps its date. | All eighteen can be reached, and have the right meanings, hints, pencil and paper. |
| Threats | None follows a payment, or a civil player who keeps their word and is vouched for. | The right sentences are payments, and the desk shows the bill that's due. |
| The next bill | The forecast names a kind on the four bills, and that kind comes. | The desk shows that forecast, and names no kind elsewhere. |
| The ending | It follows its rule, and better figures never give a worse one. | All three can be reached, and the next letter can always keep a promise to pay. |
| The way forward | Further pleats can make a reply if the desk says so, and can't if it finds none. | The right words are shown, and so are the hints and the rest of the forecast. |
| The outlook | What it holds out on the tenth bill comes true. It's never ruin if he'd vouch for you. | The right words go with each outlook. |
| The outlook's exceptions | Only a promise to pay keeps it from saying romance when you have the figures, or adds the "if". | It's otherwise chosen as its table says. |
| The warning of ruin | It comes just when its rule says, so every Ruin is foretold by it or by the outlook. | The desk shows it, and works from the account that the ledger shows. |
| Restoring a save | It keeps just the letters that its rule says, with the same bills and replies. | Every fold that was ever released keeps its words and its meaning. |
| Changing a save | Mailing adds one letter or nothing, and putting a reply away keeps them all. | The browser's storage is written and read, and only an unreadable save is cleared. |
| Other tabs | A tab changes a readable save only if that holds the letters that the tab names. | It names the letters that it has seen. |
| Starting over | It asks first, and erases a readable save just when that holds the letters that are named. | It names those that it asked about, whatever up to three moves in another tab do. |
| Damage | It's reported just when the rules say, with the true number of letters kept. | The right saves count as unreadable, the notice comes and goes, and no copy is kept. |

It's also proved that only mailing, putting a reply away and starting over write to the save.

These have no proof.
- **The small print** takes its figures and promises from the rules' own tables, and tests read its words. Those
  about unfolding, loving letters and which bill comes are written by hand.
- **Bills that didn't come** are tested by looking for their titles and listed words in later bills, answers and
  pencil. The rest, with the endings and his remarks on promises, was judged by reading.
- **An answer can lean on hidden words** without repeating them, and only the cases that were noticed are tested.
  An endearment without "you" shares an answer with one that has it only if it was read and listed as fitting.
- **A second tap on Hint** is tried on bills 1 and 4, with three taps at every 35 pixels of scrolling, on four
  shapes of screen.
- **A phone** is tried at 390 by 660 with every bill. The phrases, the bill, its pleat count and each Hint's rings
  have to fit, with no scrolling sideways.
- **Large text** is tried at 390 wide, with every bill at each font size from 16 to 24. The replies, endings and
  dialogs are tried at 24, for scrolling sideways.

The proofs stop at the values that the page is given, and don't cover the browser's storage. What the views draw
is tested, partly by clicking at random and by playing whole games in two tabs. A proof says nothing about a call
that panics, as on an overflow, which is checked at run time. That a bill is a rectangle is checked as it's built.

## Older saves
A new player can skip this. Every saved game is judged by today's rules, even a finished one, but it keeps the
bills that came. Two kinds of save need an allowance for that.

An *old game* was begun before bills could vary, and is known by a first letter that's saved without its bill's
kind. It gets the threats to its end, even after a payment. Only the small print says so, and the desk says nothing
of what comes next. An old save with no letter that can be kept is a new game.

An *unmarked letter* was mailed before the third rule named payments, and lacks the mark `has_payment_rule`. After
it, that rule goes by the debt alone. So it still brings the bill that the desk foretold, which may be a threat,
even if that bill is yet to be answered. Its game loses no letter and brings no notice, and each letter that's
mailed in it from now on follows the four rules.

It's proved that both kinds get those bills, and that a sound save of either is restored whole. The desk's silence,
and opening two real saves of each kind, are only tested. These limits remain.
- Damage that removes the first letter's kind makes an old game. A letter that loses its mark, to damage or to an
  earlier page, counts as unmarked, so a payment may then bring a threat. Neither brings a notice by itself.
- A page from before bills could vary, if it's still open and is played on, saves a new game as an old one, and
  reads its pleats on the threats.
- A page from before payments were thanked reports a letter on a courtesy that only a payment earned as damage,
  and loses it if it's played on.
- Reload any such tab first, since neither page tells you to. Going back to an earlier release loses letters in
  the same way.

## The code
The program is in site/src, and each name here is a .stet file.

| Part | Files |
|-|-|
| The rules | sheet folds a page, bill reads it, and pinch follows a drag. clerk takes one letter, with standing and promises. |
| A whole game | correspondence holds the letters, post picks the next bill, and ending decides the end. |
| Older saves | older_saves has the whole allowance for them. |
| The bills | bills gives each its place. They're written in early_bills, late_bills, courtesies and private_notes. |
| What's said | voice has the replies, and terms the small print. way_forward, forecast, outlook and hints have the advice. |
| The state | game saves the folds that were mailed, and works out the rest. |
| The views | They are app, desk, paper, finds, reply, ledger, river, scenery, swan, finale, small_print and damage. |
| Taps on Hint | hint_guard keeps a second tap from doing harm. |

A file's tests and styles are beside it, under the same name, and the shared styles are in site/style.css.
two_tabs.tests and starting_over.tests each span several files. The tests' helpers are in site/src/helpers, where
`new_game` or `old_game` in a name says which kind it makes. The scripts in test/ try large text and the middle
mouse button, which a page test can't.

To add a sentence, put it in a reading whose answer fits it, or give it a reading of its own. Then add its fold to
site/src/golden/released_letters.txt.

The page uses Stet's look, dialogs, tooltips, toasts and icons. It leaves extra/data_table, since the bill is a
picture of paper and has no records to sort or filter. It leaves extra/undo, since a pleat is undone by pressing
it, and a mailed letter is meant to stay mailed. The notice of a damaged save is the look's alert and not a toast,
since it may stay for a whole bill, and would cover part of the desk on a phone.
