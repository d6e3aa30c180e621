// The player's page in the firm's ledger.
import ./bills
import ./clerk { Account }
import ./outlook
import ./standing { most_marks }

pub view Ledger(account: Account, letter: Int) {
  now = account.standing

  <section class="ledger" aria-label="Your account">
    <h2 class="caption">"Account 417"</h2>
    <dl>
      <div><dt>"You owe"</dt><dd class="debt">"£{now.debt}"</dd></div>
      <div><dt>"Trust"</dt><dd><Tally name="Trust" marks={now.trust}/></dd></div>
      <div><dt>"He'd vouch for"</dt><dd class="vouched">"£{now.vouched_for()}"</dd></div>
      <div class="fond">
        <dt>"Fondness"</dt><dd><Tally name="Fondness" marks={now.fondness}/></dd>
      </div>
    </dl>
    if letter == bills.in_a_game {
      <p class="stamp">"Closed"</p>
    } else {
      <p class="outlook">{outlook.of(account, letter).words}</p>
    }
    <h3 class="caption">"You have promised"</h3>
    if account.promises.is_empty() { <p class="nothing">"Nothing that he's still waiting on."</p> }
    <ul class="promises">
      for promise in account.promises key promise.letter {
        <li>
          <strong>{promise.pledge.label}</strong>
          <small>"“{promise.words}”, {bills.dates[promise.letter]}"</small>
        </li>
      }
    </ul>
  </section>
}

view Tally(name: Str, marks: Int) {
  <svg viewBox="0 0 {most_marks * 12} 12" role="img" aria-label="{name}: {marks} of {most_marks}">
    for mark in 0..most_marks {
      <path class.earned={mark < marks} d="M {mark * 12 + 6} 0.5 l 5 5.5 l -5 5.5 l -5 -5.5 z"/>
    }
  </svg>
}
