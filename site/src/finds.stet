// The meanings that a bill allows, with the player's sentence for each or a hint toward one.
import ./bill { Bill, Meaning }
import ./hint_guard { Cover, Guard, Spot }
import ./hints { Hint }
import ./sheet { Fold }

pub view Finds(
  bill: Bill,
  found: Map<Meaning, Fold>,
  hint: Hint?,
  on.hint: Meaning,
  on.refold: Fold,
) {
  var guard = Guard {}

  fn ask(meaning: Meaning, tap: Spot) {
    on.hint(meaning)
    @guard.show_bill(tap)
  }

  <h2 class="caption">"This bill could become"</h2>
  <ul class="finds" tabindex="-1">
    for meaning in bill.meanings() key meaning.name {
      <li class="as-{meaning.name}" class.found={found.has(meaning)}>
        <div class="offer">
          <span class="meaning">{meaning.label}</span>
          <button
            class="link above-cover"
            aria-label="Hint at {meaning.label}"
            disabled={hint is some(given) and given.meaning == meaning and given.is_whole}
            on.click={ask(meaning, Spot { x: event.client_x, y: event.client_y })}
          >
            "Hint"
          </button>
        </div>
        if found.get(meaning) is some(fold) {
          <button class="plain sentence" on.click={on.refold(fold)}>
            "“{bill.sheet.message(fold)}”"
          </button>
        }
      </li>
    }
    // The clue comes after every Hint, so that it never moves one from under a finger.
    if hint is some(given) {
      <li><span class="clue" role="status">{given.text()}</span></li>
    }
  </ul>
  if @guard.covered is some(spot) { <Cover spot={spot} guard={edit @guard}/> }
}
