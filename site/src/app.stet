import widgets/dialog
import widgets/toasts
import ./bills
import ./clerk { Exchange }
import ./damage { DamageNotice }
import ./desk { Desk }
import ./finale { Finale }
import ./game
import ./ledger { Ledger }
import ./reply { Reply, Sent }
import ./river { River }
import ./sheet { Fold }
import ./small_print { SmallPrint }

claim before game.start_over(_) { dialog.confirm returned true }
claim never uses Storage.set except [game.mail, game.put_reply_away, game.start_over]

view Page() {
  live letter = game.exchanges.size

  <div class="dark room sky-{game.ending?.name else "night"}" id="top">
    <River exchanges={game.exchanges}/>
    if game.damage is some(found) { <DamageNotice key={found} damage={found}/> }
    <main class="tabletop">
      if game.unread is some(exchange) {
        <Delivery key={exchange.letter} exchange={exchange}/>
      } else if game.ending is some(reached) {
        <Finale
          reached={reached}
          final={game.account.standing}
          exchanges={game.exchanges}
          on.restart={ask_to_start_over()}
        />
      } else if game.due is some(bill) {
        // Another tab's game may have a different bill in the same place, which must arrive flat.
        <Desk
          key={bill.title}
          letter={@letter}
          bill={bill}
          account={game.account}
          rules={game.rules}
          on.mail={mail(@letter, value)}
        />
      }
      <Ledger account={game.account} letter={@letter}/>
    </main>
    <footer class="colophon">
      <SmallPrint rules={game.rules}/>
      <button
        class="link"
        disabled={@letter == 0 and game.damage is none}
        on.click={ask_to_start_over()}
      >
        "Start over"
      </button>
    </footer>
    <dialog.ConfirmDialog/>
    <toasts.ToastList/>
  </div>
}

view Delivery(exchange: Exchange) {
  var has_settled = false

  // The button can appear just where Mail was, and a double click mustn't put the reply away
  // unread.
  task settle {
    await sleep(500ms)
    @has_settled = true
  }

  <Sent exchange={exchange}/>
  <section class="work">
    <h2 class="caption" id="heading" tabindex="-1">"By return of post"</h2>
    <Reply exchange={exchange}/>
    <div class="buttons">
      <button
        class="primary"
        disabled={not @has_settled}
        on.click={put_reply_away(exchange.letter)}
      >
        if bills.is_last(exchange.letter) { "Wait for the knock" } else { "Open the next bill" }
      </button>
    </div>
  </section>
}

fn mail(letter: Int, fold: Fold) {
  if not game.mail(letter, fold) { warn_of_other_tab("That wasn't mailed") }
  turn_page()
}

fn put_reply_away(letter: Int) {
  game.put_reply_away(letter)
  turn_page()
}

action ask_to_start_over() {
  skip if running

  // Another tab may play on while the question is open.
  asked_about = game.sent
  is_sure = await dialog.confirm(
    "Start again from the first bill?",
    detail: "Your swans will drift out to sea.",
    accept: "Let them go",
    decline: "Keep them",
    is_destructive: true,
  )
  if is_sure {
    if not game.start_over(asked_about) { warn_of_other_tab("Nothing was erased") }
    turn_page()
  }
}

fn warn_of_other_tab(what_happened: Str) {
  toasts.show("{what_happened}, because the game has moved on in another tab.", kind: :warning)
}

// The button that was pressed has gone, so reading starts again from the top of the page.
action turn_page() {
  restart if running

  await next_draw()
  Window.focus("heading")
  Window.scroll_to("top")
}
