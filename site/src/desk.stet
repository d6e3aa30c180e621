// The desk, where a bill is folded and mailed.
import ./bills
import ./paper { Paper }
import ./sheet { Fold }

pub view Desk(letter: Int) {
  var fold = Fold {}

  live bill = bills.all[letter]

  <section class="work">
    <h2 class="caption">
      "Bill {letter + 1} of {bills.all.size} · {@bill.date}"
      <span class="sr-only">" · {@bill.title}"</span>
    </h2>
    <div class="blotter" style.--rows={@bill.sheet.rows.size}>
      <Paper bill={@bill} fold={@fold} on.pleat={@fold.toggle(value)}/>
    </div>
    <p class="message">{@bill.sheet.message(@fold)}</p>
  </section>
}
