# Fold Before Sending

You owe Gall & Wormwood twelve pounds, and you can't afford paper, so you reply on their bills. Pleat
away rows and columns until a demand becomes an apology, a promise or an invitation to dinner, and
mail it as a swan. Mr. Pell, the clerk, writes back. Ten exchanges end in ruin, forgiveness or romance.

    stet run --watch    # serves it at http://127.0.0.1:8080, with Node 22.15 or later
    stet test           # some of the tests need Chromium
    stet prove

It's written in Stet, whose pages are experimental. It has been tried only in Chromium.

## Playing
- Press a red arrow to pleat its row or column, and press the pleat to let it out. You can also drag a
  phrase sideways, or up and down. On a touch screen, dragging up and down scrolls the page instead.
- Each Hint rings one more phrase of a sentence. Hints cost nothing.
- Press a swan on the river to read that exchange again.
- "The small print" explains promises, unfolding and the endings.
- Mailed letters are saved in the browser. A bill that's half folded isn't.

## The rules, and what's proved
| Rule | Proved | Only tested |
|-|-|-|
| The message is exactly the visible phrases, in reading order. | A letter's message is every phrase outside the pleats, and no other, row by row from the left. The letterhead isn't a phrase. | That the paper on the screen shows those same phrases. |
| Only a sentence that the clerk understands can be mailed. | A fold is accepted just when it's for the bill that's due, and its message is one of that bill's sentences. No game holds any other letter, even one restored from an edited save. | The Mail button, saving, and two tabs at once. |
| Every bill allows at least three meanings. | Each bill has folds for three or more. The build finds them by trying every fold. | That every listed sentence can be folded, and has one meaning. |
| Replies weigh the meaning against earlier promises. | Each open promise gets a verdict from the letter's meaning. The list of open promises loses one only when it's kept or broken, and gains only what the letter promised. A kept promise's entry is a gain, and a strained or broken one's is a loss. | Which verdict each meaning earns, carrying that list from one letter to the next, adding up the ledger, and that the reply quotes the promise. |
| The clerk sometimes unfolds a letter. | He does so just when it has more pleats than its paper holds, or it strains or breaks a promise. | What he makes of the pencil on the back. |
| Ten exchanges lead to one of three endings. | There's an ending just when ten letters have been sent. Given the final figures, romance takes fondness 8, trust 5 and a loving last letter. Otherwise you're forgiven if you owe at most £2 for each mark of trust, and ruined if you owe more. | Those figures, that all three endings can be reached, and that a promise to pay can always be kept with the next letter. |

It's also proved that the page starts a game over only after asking.

The clerk has no grammar. He knows a hand-written list of sentences for each bill, so you may fold
something that's nearly English and find that he won't take it.

## The code
It's all in site/src.

| | |
|-|-|
| Rules, with no vars or views | sheet, bill, standing, promises, clerk, ending, correspondence, pinch |
| Words | early_bills and late_bills, listed in bills; voice for the replies; advice for the desk |
| State | game, which saves the folds that were mailed and works out the rest |
| Views | app, desk, paper, finds, reply, ledger, river, scenery, swan, finale, small_print |

The page uses Stet's look, dialogs, tooltips and icons. It leaves extra/data_table, since the bill is a
picture of paper and has no records to sort or filter. It leaves extra/undo, since a pleat is undone
by pressing it, and a mailed letter is meant to stay mailed.
