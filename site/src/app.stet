import ./bills
import ./clerk { Exchange }
import ./desk { Desk }
import ./game
import ./ledger { Ledger }
import ./reply { Reply, Sent }
import ./river { River }

view Page() {
  <div class="dark room" id="top">
    <River exchanges={game.exchanges}/>
    <main class="tabletop">
      if game.has_unread_reply and game.exchanges.last() is some(exchange) {
        <Delivery key={exchange.letter} exchange={exchange}/>
      } else if game.exchanges.size < bills.all.size {
        letter = game.exchanges.size
        <Desk
          key={letter}
          letter={letter}
          account={game.account}
          on.mail={
            game.mail(letter, value)
            turn_page()
          }
        />
      }
      <Ledger account={game.account}/>
    </main>
  </div>
}

view Delivery(exchange: Exchange) {
  <Sent exchange={exchange}/>
  <section class="work">
    <h2 class="caption" id="heading" tabindex="-1">"By return of post"</h2>
    <Reply exchange={exchange}/>
    <div class="buttons">
      <button
        class="primary"
        on.click={
          game.put_reply_away(exchange.letter)
          turn_page()
        }
      >
        if exchange.letter + 1 < bills.all.size {
          "Open the next bill"
        } else {
          "Wait for the knock"
        }
      </button>
    </div>
  </section>
}

// The button that was pressed has gone, so the reader starts again from the top of what replaced
// it.
action turn_page() {
  restart if running

  await next_draw()
  Window.focus("heading")
  Window.scroll_to("top")
}
