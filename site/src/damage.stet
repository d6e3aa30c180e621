// The notice that a save couldn't be restored whole.
import ./game { Damage }

pub view DamageNotice(damage: Damage) {
  var is_dismissed = false

  fn dismiss() {
    @is_dismissed = true
    Window.focus("heading")
  }

  if not @is_dismissed {
    <div class="damage alert warning" role="alert">
      <p>{words(damage)}</p>
      <button class="small" aria-label="Dismiss the notice" on.click={dismiss()}>"Dismiss"</button>
    </div>
  }
}

fn words(damage: Damage) -> Text {
  :cut_short(kept) = damage else return "Your saved game couldn't be read, so this is a new game."
  "Your saved game was damaged. " + match kept {
    0 => "No letters were kept, so this is a new game."
    1 => "The first letter was kept."
    else => "The first {kept} letters were kept."
  }
}
