// Tells the clerk which of her saved answers the rules no longer accept.
import ../desk
import ../matching/catalog { Pair }
import ./pair_link { PairLink }

pub view TakenBack() {
  if desk.taken_back.is_empty() { return }

  <div class="alert warning taken-back" role="alert">
    <p>
      "This page now checks links more closely, and has taken back "
      "{desk.taken_back.size.with_noun("answer", "answers")} that can't be true. The rest of your work stands."
    </p>
    <ul>
      for i, answer in desk.taken_back key i { <li><PairLink pair={Pair.of(answer)}/></li> }
    </ul>
    <button class="small" on.click={desk.dismiss_taken_back()}>"Dismiss"</button>
  </div>
}
