// The dialog that withdraws an entry, once no answer is about it.
import ../books/form
import ../desk
import ./entry_dialog { AnswerInWay, EntryDialog }

pub view Withdrawer(at: Size, on.close) {
  <EntryDialog verb="Withdraw" at={at} on.close={on.close()}>
    <WithdrawalForm at={at} on.close={on.close()}/>
  </EntryDialog>
}

view WithdrawalForm(at: Size, on.close) {
  var typed = ""
  var problem: Text? = none
  live in_way = desk.registry.answers_about(at)
  live is_withdrawn = desk.registry.amendments.withdrawals.has(at)

  fn withdraw() {
    @problem = none
    reason = form.reason(@typed) catch mistake {
      @problem = mistake.message
      return
    }

    if desk.withdraw(at, reason) { on.close() }
  }

  <form on.submit={withdraw()}>
    if @is_withdrawn {
      <p class="alert warning" role="alert">"Another tab has already withdrawn this entry."</p>
    } else if not @in_way.is_empty() {
      <div class="alert warning" role="alert">
        <p>"It can't be withdrawn while an answer is about one of its names."</p>
        for position in @in_way {
          <AnswerInWay position={position} on.undone={Window.focus("reason")}/>
        }
      </div>
    }
    <label>
      "Reason"
      <input id="reason" autofocus autocomplete="off" value={edit @typed}/>
    </label>
    if @problem is some(message) { <p class="danger" role="alert">{message}</p> }
    <p class="muted">"It stays on Books, where you can put it back."</p>
    <footer>
      <button type="button" class="ghost" on.click={on.close()}>"Cancel"</button>
      <button class="primary" disabled={@is_withdrawn or not @in_way.is_empty()}>
        "Withdraw entry"
      </button>
    </footer>
  </form>
}
