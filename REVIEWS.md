# Reviews

## 2027-01-08, at 265180f
One small bug, in the wording of three replies. I found none in the rules, the ledger or the thanks for a payment.

### What I tried
All of it was on the served page, in Chromium.
- 36 random whole games, with reloads, against a separate model of the rules. They met all eighteen bills and all
  three endings. Every message, forecast of the next bill, unfolding, figure and ending agreed.
- Every hint on every bill, the desk's advice after 1,080 random presses, and the ledger's outlook on the tenth bill
  in 29 kinds of position. I read every answer against each sentence that gets it.
- Drags off the paper and out of the window, touch, double clicks, and every bill at six widths from 320 to 1,070.
- Two tabs, starting over while the other tab plays, and storage that's full or blocked, which brings a notice.
- Saves that were cut short, edited or very large, and today's save in the two earlier versions of the page.

### Bug: three replies answer words that were folded away (small)
Begin with "I am so sorry", "please accept two pounds enclosed", "come for a walk on Sunday", "I think of you often",
"I shall wait for you", "I enclose two pounds", "the swans are my heart for you" and "walk me home", as far as the
bill that's named.

| Bill | Sent | He answers | As if he'd been sent |
|-|-|-|-|
| 8, Sundries (Floral) | "I dream" | "I hope that I behave myself. In mine we are generally doing the quarterly accounts…" | "dream **of you**" |
| 5, Our Christmas Hours | "I wait" | "People do wait for me, but on a bench, with a number…" | "wait **for you**" |
| 9, Method of Payment | "all I ask" | "It is the most modest demand ever received at this office, and the only one that I could meet in full. I have marked it “Goods ready for collection”." | "**you are** all I ask" |

None of the three letters mentions him, so each should get an answer that makes sense without the words in bold.
SPEC.md has him answer the visible message, and README.md says "even if he unfolds the swan". The ticket in aee696f
says that he "must not treat its hidden words as mine", and gave "I plead", answered by "So do I", as such a fault.
The first is the plainest case. The figures are right in all three.

### For the owner to decide
1. **On the tenth bill, the ledger can say ruin when keeping your promise would save you.** Send "I will not pay",
   "please give me one more chance", "you will have every penny by Easter", "I have one chair left", "I beg you",
   "here is two pounds have mercy", "the swans never stop", "I have the money and it is enclosed" and "I will pay in
   full". At £14 and trust 5 it says "This is drifting toward ruin. Owe less, or win him over." Yet "here is all I
   have" ends in Forgiveness, and "forgive the debt" in Ruin. README.md said that the ledger tells you when
   forgiveness depends on that promise. The page does as the ticket in aee696f asked, so I took README.md to be at
   fault. Should the ledger say "if you keep your promise to pay" here too?
2. **A tab on an earlier page, or a rollback, loses sound letters.** Send "I am so sorry", "please give me one more
   chance", "come for a walk on Sunday", "take the spoons and the kettle", "I will pay on Friday" and "here is two
   pounds have mercy". Both earlier pages call that save damaged, keep four letters and show the Final Demand. Mail
   "I beg you" there, and letters 5 and 6 are gone for good. README.md gives this limit, but the page never says to reload.
3. **Slight damage can bring a threat for a payment, with no notice.** Save just the first four of those letters, and
   take `has_payment_rule` out of the save. Bill 5 is now the Final Demand. So it is if the first letter loses its
   `kind` before the second is mailed. README.md gives both limits.
4. **One misspelled word loses the whole save.** With "curtesy" as the fifth letter's kind, it's a new game, with the
   notice, although the first four letters are sound. The next letter replaces the save.
5. **Two tabs that mail in the same instant lose one of the two letters, with no warning.** Both then show the other
   one. It happened in five tries out of five, but it takes a script to press both at once.

I also tried the limits that the owner has settled. He still refuses some plain English, such as "the swans stay with
me" on bill 10, and a finger dragged up the bill scrolls the page.
