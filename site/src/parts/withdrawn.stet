// Tells the clerk which of her saved answers the rules no longer accept.
import ../desk
import ../matching/catalog { Pair }
import ./pair_link { PairLink }

pub view Withdrawn() {
  if desk.withdrawn.is_empty() { return }

  <div class="alert warning withdrawn" role="alert">
    <p>
      "This page now checks links more closely, and has taken back "
      "{desk.withdrawn.size.with_noun("answer", "answers")} that can't be true. The rest of your work stands."
    </p>
    <ul>
      for i, answer in desk.withdrawn key i { <li><PairLink pair={Pair.of(answer)}/></li> }
    </ul>
    <button class="small" on.click={desk.forget_withdrawn()}>"Dismiss"</button>
  </div>
}
