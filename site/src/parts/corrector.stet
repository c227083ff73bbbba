// The dialog that makes, changes or removes an entry's correction.
import ../books/form { Form, NameFields }
import ../desk
import ../rules/amendments { Correction }
import ../rules/answers { Answer }
import ../rules/entries { Sex }
import ../words/changes
import ./entry_dialog { AnswerInWay, EntryDialog }

pub view Corrector(at: Size, on.close) {
  <EntryDialog verb="Correct" at={at} on.close={on.close()}>
    <CorrectionForm at={at} on.close={on.close()}/>
  </EntryDialog>
}

// Why the last try changed nothing.
type Refusal = because(Text) | in_way(Answer)

fn correction_at(at: Size) -> Correction? { desk.registry.amendments.corrections.get(at) }

view CorrectionForm(at: Size, on.close) {
  var form = Form.of(desk.registry.entries[at], correction_at(at))
  var refusal: Refusal? = none

  // The form fills in every field, so saving it would overwrite a correction that she hadn't seen.
  var seen = correction_at(at)

  fn refuse(why: Refusal) {
    @refusal = why
    Window.focus("refusal")
  }

  fn save() {
    correction = @form.read(desk.registry.entries[at]) catch mistake {
      return refuse(:because(mistake.message))
    }

    attempt(correction)
  }

  fn attempt(correction: Correction?) {
    @refusal = none
    if @seen != correction_at(at) {
      refuse(:because("Another tab has changed this correction. It's shown above, so look again."))
    } else {
      match desk.correct(at, correction) {
        :made => on.close()
        :in_way(answer) => refuse(:in_way(answer))
        :not_made => {}
      }
    }

    @seen = correction_at(at)
  }

  <form on.submit={save()}>
    <div class="facts">
      <label>"Date" <input autofocus autocomplete="off" value={edit @form.date}/></label>
      <label>
        "{@form.names[0].title}'s sex"
        <select value={edit @form.sex}>
          <option value="">"Blank"</option>
          for sex in Sex.all { <option value={sex.name}>{sex.name}</option> }
        </select>
      </label>
    </div>
    for i in 0..@form.names.size { <Name fields={edit @form.names[i]}/> }
    <label>"Reason" <input autocomplete="off" value={edit @form.reason}/></label>
    if @refusal is some(why) {
      <div id="refusal" class="alert warning" role="alert" tabindex="-1">
        <Refused why={why} on.undone={Window.focus("refusal")}/>
      </div>
    }
    <footer>
      <button type="button" class="ghost" on.click={on.close()}>"Cancel"</button>
      if correction_at(at) is not none {
        <button type="button" on.click={attempt(none)}>"Remove correction"</button>
      }
      <button class="primary">"Save correction"</button>
    </footer>
  </form>
}

view Name(edit fields: NameFields) {
  <div class="name">
    <label>
      "{@fields.title}'s name"
      <input autocomplete="off" spellcheck="false" value={edit @fields.name}/>
    </label>
    <label>
      "Age"
      <input
        aria-label="{@fields.title}'s age"
        autocomplete="off"
        inputmode="numeric"
        value={edit @fields.age}
      />
    </label>
    <label class="late">
      <input type="checkbox" aria-label="{@fields.title} is late" checked={edit @fields.is_late}/>
      "Late"
    </label>
  </div>
}

view Refused(why: Refusal, on.undone) {
  match why {
    :because(message) => <p>{message}</p>
    :in_way(answer) => if desk.registry.answers.find(answer) is some(position) {
      <p>"Nothing was changed, since this answer couldn't stand afterwards."</p>
      <AnswerInWay position={position} on.undone={on.undone()}/>
    } else {
      <p>"That answer is undone, so you can try again."</p>
    }
  }
}
