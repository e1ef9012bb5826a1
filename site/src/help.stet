// The rules, in a dialog.
import widgets/dialog
import ./rules/hearing { Reply }
import ./threads { Sign }

pub view Help(on.close) {
  <dialog.Dialog class="help light" aria-labelledby="help-title" on.close={on.close()}>
    <h2 id="help-title" tabindex="-1" autofocus>"How to play"</h2>
    <p>
      "The Monkey King has turned some of his hairs into doubles. There’s at least one, but "
      <strong>"real monkeys always outnumber them."</strong>
      " Call two forward, and each says what the other is. A real monkey is always right, and a "
      "double says whatever will confuse you."
    </p>
    <ul>
      <Meaning reply={:both_vouch} title="Both vouch.">
        "They’re both real or both doubles. They join a band, and wear the same scarf."
      </Meaning>
      <Meaning reply={:both_accuse} title="Both accuse.">
        "At least one is a double, and maybe both are."
      </Meaning>
      <Meaning reply={:first_accuses} title="Only one accuses.">
        "The other has vouched for its own accuser, which only a double would do."
      </Meaning>
    </ul>
    <p>
      <strong>"First find a witness: "</strong>
      "a monkey who must be real. Guessing won’t do, because the King doesn’t choose his doubles "
      "until he has to. Then have your witness judge everyone who’s still in doubt."
    </p>
    <p>
      "You win a peach for sorting the troop, one for making the incense last, and one for "
      "doing it with no advice and no unproved witness. Each hearing burns a stick, and with the "
      "right pairs there are always enough."
    </p>
    <p>
      <strong>"Take back"</strong>
      " undoes the latest hearing and returns its stick, but costs the judge that third peach."
    </p>
    <p>
      <strong>"Or be the King. "</strong>
      "The Old Gibbon is the judge, and you choose the lies. Can you make him burn every stick?"
    </p>
    <p>
      <strong>"Or solve a riddle. "</strong>
      "It begins with some hearings given, and ends as soon as you have a witness, which wins the "
      "first peach. There are just enough sticks to be sure of one, or none if the record is enough, "
      "and the King punishes a wrong pair."
    </p>
    <p class="keys">
      "With a keyboard, type a monkey’s initial to call it, "
      <kbd>"W"</kbd>
      " to name it as witness, "
      <kbd>"U"</kbd>
      " to take a hearing back, and "
      <kbd>"?"</kbd> " to see this."
    </p>
    <button class="primary" on.click={on.close()}>"Back to the troop"</button>
  </dialog.Dialog>
}

view Meaning(reply: Reply, title: Str, children: view()) {
  <li><Sign reply={reply}/><span><strong>"{title} "</strong>children()</span></li>
}
