// The desk, where a bill is folded and mailed.
import icons { Icon }
import ./bill { Bill, Meaning }
import ./bills
import ./clerk { Account }
import ./finds { Finds }
import ./forecast
import ./hints { Hint }
import ./older_saves { Rules }
import ./paper { Paper }
import ./sheet { Fold, Line }
import ./way_forward

pub view Desk(letter: Int, bill: Bill, account: Account, rules: Rules, on.mail: Fold) {
  var fold = Fold {}
  var found = Map<Meaning, Fold>()
  var hint: Hint? = none

  live solutions = bill.solutions()
  live way_on = way_forward.find(bill, @fold, @solutions)
  live message = bill.sheet.message(@fold)

  // What would come of mailing the bill as it's folded now.
  live preview = account.receive(letter, bill, @fold)

  fn pleat(line: Line) {
    @fold.toggle(line)
    if @preview is some(exchange) { @found[exchange.meaning] = @fold }
  }

  <section class="work">
    <h2 class="caption" id="heading" tabindex="-1">
      "Bill {letter + 1} of {bills.in_a_game} · {bill.date}"
      if bill.kind != :ordinary {
        " " <span class="kind on-{bill.kind.name}">{bill.kind.label}</span>
      }
      <span class="sr-only">" · {bill.title}"</span>
    </h2>
    <div class="blotter" id="bill" style.--rows={bill.sheet.rows.size}>
      <Paper bill={bill} fold={@fold} ringed={@hint?.phrases else []} on.pleat={pleat(value)}/>
    </div>
    <p class="aside pleat-count narrow-only">{pleat_count(bill, @fold)}</p>
    <div class="reading" role="status">
      <p class="message" class.understood={@preview is not none}>{@message}</p>
      <p class="advice">
        if @preview is some(exchange) {
          {forecast.text(account, exchange, rules)}
        } else {
          {@way_on.words}
        }
      </p>
    </div>
    <div class="buttons">
      <button class="ghost" disabled={@fold.pleats.is_empty()} on.click={@fold = Fold {}}>
        "Smooth it flat"
      </button>
      <button class="primary" disabled={@preview is none} on.click={on.mail(@fold)}>
        <Icon name={icons.origami}/>"Mail it"
      </button>
    </div>
  </section>
  <div class="notes">
    if letter == 0 { <Welcome/> }
    <section>
      <Finds
        bill={bill}
        found={@found}
        hint={@hint}
        on.hint={@hint = hints.next_hint(bill, value, @hint)}
        on.refold={@fold = value}
      />
    </section>
    <Back bill={bill} fold={@fold}/>
  </div>
}

view Welcome() {
  <section class="welcome">
    <h2 class="caption">"How to answer"</h2>
    <p class="aside">
      "Press a red arrow, or drag a phrase, to pleat its row or column away. Whatever still shows "
      "is your reply to Mr. Pell, the clerk."
    </p>
  </section>
}

view Back(bill: Bill, fold: Fold) {
  <section class="back">
    <h2 class="caption">"On the back, in your pencil"</h2>
    <p class="pencilled">{bill.back.words}</p>
    <p class="aside">
      "He'll see this only if he unfolds it. "
      <span class="wide-only">{pleat_count(bill, fold)}</span>
    </p>
  </section>
}

fn pleat_count(bill: Bill, fold: Fold) -> Text {
  "This paper holds {bill.holds_pleats} pleats, and you have made {bill.sheet.creases(fold).size}."
}
