// The parts of a dialog in which the clerk amends an entry.
import widgets/dialog
import ../desk
import ../matching/catalog { Pair }
import ../rules/answers { Answer }
import ../words/prose
import ./amended { Amended }
import ./pair_link { names_of, parts_of }
import ./single_click { SingleClickButton }

// Quotes the entry at this position, above a form.
pub view EntryDialog(verb: Str, at: Size, on.close, children: view()) {
  var written = desk.registry.entries[at]

  <dialog.AlertDialog class="amending" aria-label="{verb} an entry" on.close={on.close()}>
    <h2>"{verb} {@written.citation()}"</h2>
    // What she has typed mustn't land on whichever entry has taken this one's place.
    if desk.registry.entries.get(at) == @written {
      <div class="quoted">
        <p>{prose.plain_sentence(@written)}</p>
        <Amended entry={at}/>
      </div>
      children()
    } else {
      <p class="alert danger" role="alert">
        "Another tab has opened other books, so this entry is no longer here."
      </p>
      <footer><button autofocus on.click={on.close()}>"Close"</button></footer>
    }
  </dialog.AlertDialog>
}

// An answer that's in the way, with the offer to undo it.
pub view AnswerInWay(position: Size, on.undone) {
  answer = desk.registry.answers[position]

  <div class="in-way">
    <span>
      <strong>"Answer {position + 1}, “{answer.verdict.title}”: "</strong>
      "{names_of(Pair.of(answer))} ({parts_of(Pair.of(answer))})"
    </span>
    <SingleClickButton
      type="button"
      class="small"
      aria-label="Undo answer {position + 1}"
      on.press={if desk.undo(answer) { on.undone() }}
    >
      "Undo"
    </SingleClickButton>
  </div>
}
