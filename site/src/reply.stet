// One exchange: what the player sent, and the clerk's letter back.
import ./clerk { Exchange }
import ./standing { Effect }
import ./swan { FoldingSwan }
import ./voice

// A letter that he left folded shows its bill only if `shows_bill` asks for that.
pub view Sent(exchange: Exchange, shows_bill: Bool = false) {
  <section class="sent as-{exchange.meaning.name} on-{exchange.bill.kind.name}">
    <h2 class="caption">"You sent {exchange.meaning.label}"</h2>
    <div class="folded"><FoldingSwan/></div>
    <p class="sent-words">{exchange.message}</p>
    if exchange.unfolding is none {
      <p class="aside">"He left it folded."</p>
      if shows_bill { <Creased exchange={exchange}/> }
    } else {
      <p class="aside">"He unfolded it, and turned it over."</p>
      <Creased exchange={exchange}/>
      <p class="pencilled">{exchange.bill.back.words}</p>
    }
  </section>
}

// The bill smoothed flat again, with the creases still in it.
view Creased(exchange: Exchange) {
  bill = exchange.bill

  <div class="creased" style.--columns={bill.sheet.width()}>
    <h3 class="caption">{bill.title}</h3>
    for row, printed in bill.sheet.rows key row {
      for column, words in printed key column {
        if exchange.fold.shows(row, column) {
          <mark>{words}</mark>
        } else {
          <span class.sideways={exchange.fold.hides(:column(column))}>{words}</span>
        }
      }
    }
  </div>
}

pub view Reply(exchange: Exchange) {
  letter = voice.reply_to(exchange)

  <article class="reply" aria-label="Mr. Pell's reply">
    <p class="caption">"Gall & Wormwood · The clerks' room"</p>
    <p class="greeting">{letter.greeting}</p>
    for i, paragraph in letter.paragraphs key i {
      <div class="paragraph">
        <p>{paragraph.words}</p>
        <Entries effect={paragraph.effect}/>
      </div>
    }
    <p class="farewell">{letter.closing} <span class="signature">{letter.signature}</span></p>
  </article>
}

// What a paragraph did to the ledger, noted in its margin.
view Entries(effect: Effect) {
  <ul class="entries">
    if effect.debt != 0 {
      <li class.gain={effect.debt < 0}>"Debt {sign(effect.debt)}£{effect.debt.abs()}"</li>
    }
    if effect.trust != 0 {
      <li class.gain={effect.trust > 0}>"Trust {sign(effect.trust)}{effect.trust.abs()}"</li>
    }
    if effect.fondness != 0 {
      <li class.gain={effect.fondness > 0}>
        "Fondness {sign(effect.fondness)}{effect.fondness.abs()}"
      </li>
    }
  </ul>
}

fn sign(amount: Int) -> Str {
  if amount < 0 { "−" } else { "+" }
}
