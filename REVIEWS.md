# Reviews

## 2027-01-08, at 265180f
One small bug, in the wording of three replies. I found none in the rules, the ledger or the thanks for a payment.

### What I tried
All of it was on the served page, in Chromium.
- 36 random whole games, with reloads, against a separate model of the rules. They met all eighteen bills and all
  three endings. Every message, forecast of the next bill, unfolding, figure and ending agreed.
- Every hint on every bill, the desk's advice after 1,080 random presses, and the ledger's outlook on the tenth bill
  in 29 kinds of position. I read every answer against each sentence that gets it.
- Drags off the paper and out of the window, touch, double clicks, and every bill at six widths from 320 to 1,070.
- Two tabs, starting over while the other tab plays, and storage that's full or blocked, which brings a notice.
- Saves that were cut short, edited or very large, and today's save in the two earlier versions of the page.

### Bug: three replies answer words that were folded away (small)
Begin with "I am so sorry", "please accept two pounds enclosed", "come for a walk on Sunday", "I think of you often",
"I shall wait for you", "I enclose two pounds", "the swans are my heart for you" and "walk me home", as far as the
bill that's named.

| Bill | Sent | He answers | As if he'd been sent |
|-|-|-|-|
| 8, Sundries (Floral) | "I dream" | "I hope that I behave myself. In mine we are generally doing the quarterly accounts…" | "dream **of you**" |
| 5, Our Christmas Hours | "I wait" | "People do wait for me, but on a bench, with a number…" | "wait **for you**" |
| 9, Method of Payment | "all I ask" | "It is the most modest demand ever received at this office, and the only one that I could meet in full. I have marked it “Goods ready for collection”." | "**you are** all I ask" |

None of the three letters mentions him, so each should get an answer that makes sense without the words in bold.
SPEC.md has him answer the visible message, and README.md says "even if he unfolds the swan". The ticket in aee696f
says that he "must not treat its hidden words as mine", and gave "I plead", answered by "So do I", as such a fault.
The first is the plainest case. The figures are right in all three.

### For the owner to decide
1. **On the tenth bill, the ledger can say ruin when keeping your promise would save you.** Send "I will not pay",
   "please give me one more chance", "you will have every penny by Easter", "I have one chair left", "I beg you",
   "here is two pounds have mercy", "the swans never stop", "I have the money and it is enclosed" and "I will pay in
   full". At £14 and trust 5 it says "This is drifting toward ruin. Owe less, or win him over." Yet "here is all I
   have" ends in Forgiveness, and "forgive the debt" in Ruin. README.md said that the ledger tells you when
   forgiveness depends on that promise. The page does as the ticket in aee696f asked, so I took README.md to be at
   fault. Should the ledger say "if you keep your promise to pay" here too?
2. **A tab on an earlier page, or a rollback, loses sound letters.** Send "I am so sorry", "please give me one more
   chance", "come for a walk on Sunday", "take the spoons and the kettle", "I will pay on Friday" and "here is two
   pounds have mercy". Both earlier pages call that save damaged, keep four letters and show the Final Demand. Mail
   "I beg you" there, and letters 5 and 6 are gone for good. README.md gives this limit, but the page never says to reload.
3. **Slight damage can bring a threat for a payment, with no notice.** Save just the first four of those letters, and
   take `has_payment_rule` out of the save. Bill 5 is now the Final Demand. So it is if the first letter loses its
   `kind` before the second is mailed. README.md gives both limits.
4. **One misspelled word loses the whole save.** With "curtesy" as the fifth letter's kind, it's a new game, with the
   notice, although the first four letters are sound. The next letter replaces the save.
5. **Two tabs that mail in the same instant lose one of the two letters, with no warning.** Both then show the other
   one. It happened in five tries out of five, but it takes a script to press both at once.

I also tried the limits that the owner has settled. He still refuses some plain English, such as "the swans stay with
me" on bill 10, and a finger dragged up the bill scrolls the page.

## 2027-01-08, at 8278f59
One bug: on a phone, tapping Hint twice can mail the letter. The code hasn't changed since the review above, so its bug
and its questions are still open.

### What I tried
I looked where that review didn't, on the site that `stet release` builds, in Chromium. The phones were emulated.
- All 519 sentences, each folded and mailed. The paper, the message, the answer and the figures agreed with a separate model.
- What the ledger's outlook leads to from each of the 12,352 positions on the tenth bill, in that model.
- What lies under the finger after a Hint, at fifteen screen sizes, with tablets and phones on their sides among them.
- A whole game from the keyboard, with Enter held down on Mail. Two fingers on the bill, and two mouse buttons.
- The swans' dialogs and the small print on small screens, large text and high contrast.
- Restarting the browser, going Back to a game that has moved on, and clearing the storage or starting over from
  another tab while a dialog is open.

### Bug: on a phone, a second tap on Hint can mail the letter
1. Open a new game on a touch screen of 390 by 660.
2. Pleat row 5 and columns 2 and 3, so that it reads "I will not pay".
3. Scroll down about 290 pixels, to see the hints and the top of the pencil. The folded bill is still in view.
4. Tap Hint beside "a promise". It says "Try: I …". A second later, tap the same spot for the next phrase.

**It should** say "Try: I will …" and mail nothing. README.md says "Each Hint rings one more phrase of a sentence. Hints
cost nothing", so a hint is meant to be tapped several times running.

**It mails the insult.** The first tap moves the page by 47 pixels, and leaves "Mail it" where Hint was. The debt goes
to £14 and trust to 2, and the only way back is to start over.

- On bill 4, after "I will pay", "please accept two pounds enclosed" and "you will have every penny by Easter", fold
  "and you can whistle" and tap Hint beside "a plea" twice. Trust falls from 7 to 1.
- That one happened every time that the page was scrolled by 265 to 315 pixels and the taps were half a second or more
  apart. Quicker taps mail nothing. It happened at 360 by 640, 375 by 553 and 412 by 780 too.
- At 390 by 660, all eighteen bills have a Hint below "Mail it". The Hint beside "an apology" on bill 1 gives way to
  "Smooth it flat" instead, and the second tap throws the fold away.

### For the owner to decide
1. **On the tenth bill, the ledger can hold out forgiveness, and "I love you" then brings Ruin.** Send "I am so sorry",
   "please accept two pounds enclosed", "I regret this delay", "take the spoons and the kettle", "I was too late", "take
   two pounds today", "the swans are for you", "please let me off" and "you are a bad penny". At £12, trust 6 and no
   promise, it says "This is drifting toward forgiveness." "I love you" gets no warning from the desk, and its £1 of
   interest ends the game in Ruin. A payment or a plea is forgiven, which is all that the claim covers. It's so in 118 of
   the 1,900 positions that get those words. Should the ledger or the desk say so?
2. **A "Start again?" question that's left open erases a later game.** Finish a game, press "Run up another debt", and
   leave the question open. In another tab, start over and mail a letter. "Let them go" in the first tab now erases that
   new game, with no warning that it isn't the one that was asked about. Should it say "Nothing was erased", as a tab
   that has fallen behind does?
3. **Large text cuts phrases off on a phone.** At 390 wide, with the browser's font size at 24 in place of 16, some
   phrase overflows its place on eleven of the bills. On the Notice of Bailiffs, "is more than we get" loses its top
   and bottom. The message under the bill can still be read. Should the rows grow with the text?
