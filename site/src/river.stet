// The river, where every letter and every reply floats as a paper swan.
import widgets/dialog
import widgets/tooltips
import ./bills
import ./clerk { Exchange }
import ./reply { Reply, Sent }
import ./scenery
import ./swan { Swan }

pub view River(exchanges: List<Exchange>) {
  var rereading: Exchange? = none

  <header class="river">
    <div class="sky">
      <scenery.Town/>
      <scenery.Garret/>
      <scenery.CountingHouse/>
      <h1>"Fold Before Sending"</h1>
      <p>"You are too poor to buy paper. You must reply on the bills."</p>
    </div>
    <ol class="flock" aria-label="Your letters">
      for letter in 0..bills.in_a_game {
        <li style.--place={letter}>
          if exchanges.get(letter) is some(exchange) {
            <Pair exchange={exchange} on.open={@rereading = exchange}/>
          } else {
            <div class="unsent" role="img" aria-label="Not sent yet"><Swan/></div>
          }
        </li>
      }
    </ol>
  </header>
  <tooltips.Tooltips/>
  if @rereading is some(exchange) {
    <Rereading exchange={exchange} on.close={@rereading = none}/>
  }
}

// The player's letter swims out from the garret, and the clerk's blue reply comes to meet it.
view Pair(exchange: Exchange, on.open) {
  <button
    class="plain pair as-{exchange.meaning.name}"
    aria-label="Letter {exchange.letter + 1}: {exchange.message}"
    data-tip="“{exchange.message}”"
    on.click={on.open()}
  >
    <span class="his"><Afloat/></span>
    <span class="mine on-{exchange.bill.kind.name}"><Afloat/></span>
  </button>
}

view Afloat() {
  <span class="bobbing"><Swan/></span>
  <span class="reflection"><Swan/></span>
}

view Rereading(exchange: Exchange, on.close) {
  <dialog.Dialog class="rereading" aria-label="Letter {exchange.letter + 1}" on.close={on.close()}>
    <div class="spread" tabindex="-1" autofocus>
      <Sent exchange={exchange} shows_bill={true}/>
      <div class="work">
        <Reply exchange={exchange}/>
        <div class="buttons"><button on.click={on.close()}>"Set it back on the water"</button></div>
      </div>
    </div>
  </dialog.Dialog>
}
