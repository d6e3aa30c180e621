// The end of the story.
import ./clerk { Exchange }
import ./ending { Ending }
import ./standing { Standing }
import ./swan { Swan }

table title(reached: Ending) -> Str {
  :ruin        => "Ruin"
  :forgiveness => "Forgiveness"
  :romance     => "Romance"
}

fn story(reached: Ending, final: Standing) -> List<Text> {
  match reached {
    :ruin => [
      "The knock is the bailiffs'. Mr. Gall asked his clerk whether he would answer for "
        + "£{final.debt} of yours, and Mr. Pell looked for a long time at the floor.",
      "Your cell has a view of the river. Every month the prison sends a bill for your board, and "
        + "you notice that it is on rather good paper.",
    ]
    :forgiveness => [
      "The knock is the postman's. Mr. Pell stood on Mr. Gall's carpet for an hour, and spoke of "
        + "your character until it was cheaper to agree. The last £{final.debt} is struck out.",
      "There is one more thing in the envelope: a clean sheet of paper, with nothing on either "
        + "side. You could say anything at all. You fold it into a swan.",
    ]
    :romance => [
      "The knock is very neat. Ambrose Pell is on the stairs with a hat box full of swans. He has "
        + "entered your £{final.debt} under Acts of God, and left his notice on Mr. Gall's desk.",
      "It was an ordinary letter of thanks for nine happy years, until he folded it. You are both "
        + "going to be extremely poor, and you will never run out of things to say.",
    ]
  }
}

pub view Finale(reached: Ending, final: Standing, exchanges: List<Exchange>, on.restart) {
  <section class="work">
    <p class="caption">"The account is closed"</p>
    <article class="finale {reached.name}">
      <div class="tableau" aria-hidden="true">
        <span class="yours"><Swan/></span>
        if reached == :romance { <span class="his"><Swan/></span> }
      </div>
      <h2 id="heading" tabindex="-1">{title(reached)}</h2>
      for paragraph in story(reached, final) { <p>{paragraph}</p> }
    </article>
    <div class="buttons">
      <button class="primary" on.click={on.restart()}>"Run up another debt"</button>
    </div>
  </section>
  <section class="collected">
    <h2 class="caption">"Your collected letters"</h2>
    <ol>
      for exchange in exchanges {
        <li class="as-{exchange.meaning.name}">
          <span>{exchange.message}</span>
          <cite>{exchange.bill.title}</cite>
        </li>
      }
    </ol>
  </section>
}
