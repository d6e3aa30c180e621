// The desk, where a bill is folded and mailed.
import icons { Icon }
import ./bills
import ./paper { Paper }
import ./sheet { Fold }

pub view Desk(letter: Int, on.mail: Fold) {
  var fold = Fold {}

  live bill = bills.all[letter]
  live meaning = @bill.reading(@fold)?.meaning

  <section class="work">
    <h2 class="caption" id="heading" tabindex="-1">
      "Bill {letter + 1} of {bills.all.size} · {@bill.date}"
      <span class="sr-only">" · {@bill.title}"</span>
    </h2>
    <div class="blotter" style.--rows={@bill.sheet.rows.size}>
      <Paper bill={@bill} fold={@fold} on.pleat={@fold.toggle(value)}/>
    </div>
    <div class="reading" role="status">
      <p class="message" class.understood={@meaning is not none}>{@bill.sheet.message(@fold)}</p>
    </div>
    <div class="buttons">
      <button class="ghost" disabled={@fold.pleats.is_empty()} on.click={@fold = Fold {}}>
        "Smooth it flat"
      </button>
      <button class="primary" disabled={@meaning is none} on.click={on.mail(@fold)}>
        <Icon name={icons.origami}/>"Mail it"
      </button>
    </div>
  </section>
}
