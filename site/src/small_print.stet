// The rules, for a player who wants to know just how they're being judged.
import widgets/dialog
import ./bill { Meaning }
import ./ending { fondness_for_romance, trust_for_romance }
import ./older_saves { Rules }
import ./post { fondness_for_private_note }
import ./promises { Pledge }
import ./standing { most_marks, pounds_vouched_per_mark }
import ./terms

pub view SmallPrint(rules: Rules) {
  var is_open = false

  <button class="link" on.click={@is_open = true}>"The small print"</button>
  if @is_open {
    <dialog.Dialog class="small-print" aria-label="The rules" on.close={@is_open = false}>
      <div class="stack">
        <h2 tabindex="-1" autofocus>"Terms of business"</h2>
        <p>
          <b>"Letters. "</b>
          "You send the phrases that still show, left to right and top to bottom. "
          {terms.charges()}
        </p>
        <p>
          <b>"Trust and fondness. "</b>
          "A letter earns these by its meaning, however it's worded."
        </p>
        <ul class="regard">
          for meaning in Meaning.all { <li>{terms.regard(meaning)}</li> }
        </ul>
        <p>
          <b>"Promises. "</b>
          "Mr. Pell weighs each letter against what you've promised. You're warned before you mail."
        </p>
        <ul class="bindings">
          for pledge in Pledge.all { <li>{terms.binding(pledge)}</li> }
        </ul>
        <p>
          <b>"Unfolding. "</b>
          "He unfolds a swan that has more pleats than its paper holds, or that strains or breaks a "
          "promise. Then he reads your pencil on the back, for better or worse."
        </p>
        <p>
          <b>"Which bill comes. "</b>
          "Bills 5, 6, 8 and 9 each come as a threat, a courtesy or a private note. Go by the letter "
          "just before, and the ledger after it, pencil included. The first rule that fits decides."
        </p>
        <ol class="post">
          <li>"If that letter was an insult, or strained or broke a promise, the threat comes."</li>
          <li>"If fondness is {fondness_for_private_note} or more, the private note comes."</li>
          <li>
            "If that letter was a payment, or you owe no more than he'd vouch for, the courtesy comes."
          </li>
          <li>"Otherwise the threat comes."</li>
        </ol>
        if not rules.let_bills_vary() {
          <p>"This game was begun before those rules, so it gets the threats to its end."</p>
        }
        <p>
          <b>"The end. "</b>
          "Trust and fondness run from 0 to {most_marks}. Finish with fondness of "
          "{fondness_for_romance}, trust of {trust_for_romance} and an endearment or an invitation, "
          "and it's romance. Otherwise he vouches for £{pounds_vouched_per_mark} for each mark of "
          "trust. If that covers your debt you're forgiven, and if not you're ruined."
        </p>
        <button on.click={@is_open = false}>"Close"</button>
      </div>
    </dialog.Dialog>
  }
}
