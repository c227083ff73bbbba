// Every answer that stands, any of which can be undone.
import fields
import extra/data_table { DataTable, actions_column, column }
import widgets/toasts
import ../books/work { is_right }
import ../desk
import ../matching/catalog { Pair }
import ../parts/pair_link { address_of, names_of, parts_of }
import ../parts/single_click { SingleClickButton }
import ../rules/answers { Answer }
import ./layout { Layout }

data Row { number: Int, names: Text, parts: Text, verdict: Text, mark: Text, answer: Answer }
Row is fields.Fields

fn row_for(position: Int) -> Row {
  answer = desk.registry.answers[position]
  Row {
    number: position + 1,
    names: names_of(Pair.of(answer)),
    parts: parts_of(Pair.of(answer)),
    verdict: answer.verdict.title,
    mark: is_right(answer, desk.truth).map(it => if it { "Right" } else { "Wrong" }) else "",
    answer,
  }
}

view Answered(edit marked: Bool = false) at "/answers" in Layout {
  live rows = List.filled_by(desk.registry.answers.size, i => row_for(i))
  live is_marked = @marked and not desk.truth.is_empty()
  live columns = [
    column("names", "Pair"),
    column("parts", "Entries", sortable: false, cell_class: "wrap"),
    column("verdict", "Answer", filter: true),
    column("mark", "Mark", filter: true),
    column("number", "Order"),
    actions_column("Undo", width: 84),
  ].filter(it => it.field != "mark" or @is_marked)
  live table = data_table.table(@rows, row => "{row.number}", @columns, default_sort: "-number")

  <title>"Answers · One Life, Several Records"</title>
  <main class="flow">
    <header>
      <hgroup>
        <h1>"Answers"</h1>
        <p>"Undo any of them, and the ranges become what they'd be had you never given it."</p>
      </hgroup>
      if not desk.truth.is_empty() {
        <label>
          <input type="checkbox" role="switch" checked={edit @marked}/>"Mark my answers"
        </label>
      }
    </header>
    if @is_marked {
      <p class="alert" role="status">
        "These books are invented, so the page knows who was who. "
        "You have {@rows.count(row => row.mark == "Right")} right and {@rows.count(row => row.mark == "Wrong")} wrong."
      </p>
    }
    <DataTable
      table={@table}
      label="Answers"
      empty="You haven't answered anything yet. Start with the queue."
    >
      view cell(row, field) {
        match field {
          "names" => <a href={address_of(Pair.of(row.answer))}>{row.names}</a>
          "mark" => <span class.success={row.mark == "Right"} class.danger={row.mark == "Wrong"}>
            {row.mark}
          </span>
          "actions" => <UndoButton row={row}/>
          else => "{@table.cell_text(row, field)}"
        }
      }
    </DataTable>
  </main>
}

view UndoButton(row: Row) {
  <SingleClickButton
    class="small"
    aria-label="Undo answer {row.number}"
    on.press={undo(row.answer)}
  >
    "Undo"
  </SingleClickButton>
}

fn undo(answer: Answer) {
  if not desk.undo(answer) { return }
  toasts.show("Undid “{answer.verdict.title}” for {names_of(Pair.of(answer))}.")
}
