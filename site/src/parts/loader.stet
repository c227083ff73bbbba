// The dialog that loads transcriptions from a file or from pasted cells.
import browser
import router
import storage
import uploads
import widgets/dialog
import widgets/toasts
import ../books/adding { not_yet_loaded }
import ../books/invented { Books }
import ../books/sheet
import ../books/westerveen
import ../books/work { Work }
import ../desk

const most_mistakes_shown = 6

const example = """
  kind,book,page,date,name,sex,age,father,mother
  birth,Births I,14,1813-03-09,Pieter Visser,m,,Jan Visser,Maria de Boer
  death,Deaths IV,2,1870,Pieter Visser,m,57,late Jan Visser,
  """

// What's in the dialog's box, which is kept until it's loaded. A tab's own storage takes no room
// from the clerk's work. A file may be too large for it, but then she still has the file.
live draft = storage.slot("sheet", "", area: :session, shows_notice: false)

// Puts other books on the desk, after asking if that would lose any of the clerk's work.
pub action open_books(work: Work, is_from_draft: Bool = false) {
  skip if running

  if desk.has_own_work() {
    lost: Text = if desk.is_unreadable {
      "The work that couldn't be read"
    } else {
      "Its {contents()}"
    }

    detail = "{lost} will be gone, unless you've downloaded a backup."
    if not await dialog.confirm(
      "Replace your work?",
      detail: detail,
      accept: "Replace",
      is_destructive: true,
    ) {
      return
    }
  }

  desk.replace_with(work)
  if is_from_draft { @draft.set("") }
  toasts.show("Opened {work.registry.entries.size.with_noun("entry", "entries")}.", kind: :success)
  router.push("/")
}

// What the work holds, as in "27 entries, 1 correction and 0 answers".
fn contents() -> Text {
  corrections = desk.registry.amendments.corrections.size
  withdrawals = desk.registry.amendments.withdrawals.size
  var parts: List<Text> = [desk.registry.entries.size.with_noun("entry", "entries")]
  if corrections > 0 {
    parts.push(corrections.with_noun("correction", "corrections"))
  }

  if withdrawals > 0 {
    parts.push(withdrawals.with_noun("withdrawal", "withdrawals"))
  }

  "{parts.join(", ")} and {desk.registry.answers.size.with_noun("answer", "answers")}"
}

pub view Loader(on.close) {
  var file_problem: Text? = none
  live text = @draft.value
  live reading = if @text.is_blank() { sheet.Reading {} } else { sheet.read(@text) }
  live is_ready = @reading.mistakes.is_empty() and not @reading.entries.is_empty()
  live unseen =
    not_yet_loaded(@reading.entries, desk.registry.entries, desk.registry.amendments.corrections)
  live has_room = desk.registry.entries.size + @unseen.size <= sheet.most_entries

  action read_file(files: List<File>) {
    restart if running

    [file] = files else {
      @file_problem = "Load one file at a time. You can add the others afterward."
      return
    }

    if await Files.read_text(file) is some(contents) {
      @draft.set(contents)
      @file_problem = none
    } else {
      @file_problem = "That file isn't UTF-8 text. In a spreadsheet, save it as “CSV UTF-8”."
    }
  }

  fn add() {
    count = @unseen.size
    if not desk.add_entries(@unseen) { return }
    @draft.set("")
    toasts.show("Added {count.with_noun("entry", "entries")}.", kind: :success)
    on.close()
  }

  <dialog.AlertDialog class="loader" aria-label="Load transcriptions" on.close={on.close()}>
    <h2>"Load transcriptions"</h2>
    <div class="format"><Format/></div>
    <uploads.DropZone class="stack" on.files={read_file(value)}>
      <label>
        "Paste your cells, or drop a CSV file here"
        <textarea
          placeholder={example}
          spellcheck="false"
          wrap="off"
          value={@text}
          on.input={
            @draft.set(value)
            @file_problem = none
          }
        ></textarea>
      </label>
      <div class="row">
        <uploads.FileButton accept=".csv,.tsv,.txt" multiple={false} on.files={read_file(value)}>
          "Choose a file"
        </uploads.FileButton>
        <button
          class="ghost"
          on.click={Files.download(File([westerveen.sheet_text], "Westerveen.csv"))}
        >
          "Download a sample sheet"
        </button>
      </div>
    </uploads.DropZone>
    <div class="verdict" role="status">
      if @file_problem is some(problem) {
        <p class="danger">{problem}</p>
      } else if not @reading.mistakes.is_empty() {
        <Mistakes mistakes={@reading.mistakes}/>
      } else if not @text.is_blank() {
        <p>
          "Read {@reading.entries.size.with_noun("entry", "entries")}, with {@unseen.size} that the open books don't have."
          if not @has_room {
            " Adding them would pass the limit of {sheet.most_entries.with_commas()}."
          }
        </p>
      }
    </div>
    <footer>
      <button class="ghost" on.click={on.close()}>"Cancel"</button>
      <button disabled={not @is_ready or @unseen.is_empty() or not @has_room} on.click={add()}>
        "Add to the open books"
      </button>
      <button
        class="primary"
        disabled={not @is_ready}
        on.click={open_books(Work.of(Books { entries: @reading.entries }), is_from_draft: true)}
      >
        "Open as new books"
      </button>
    </footer>
  </dialog.AlertDialog>
}

view Format() {
  <p>
    "Give each entry a row, under a row that names the columns. It needs "
    <code>"kind"</code>" (birth, marriage or death), "<code>"book"</code>", "<code>"page"</code>", "
    <code>"date"</code>" (such as 1832-04-17 or 1832) and "<code>"name"</code>"."
  </p>
  <p>
    "It may have "
    <code>"place, sex, age, note, father, mother, spouse, spouse_father, spouse_mother"</code>
    ", and an age for any relative, as in "<code>"father_age"</code>
    ". Write “late” before the name of someone who had died."
  </p>
}

view Mistakes(mistakes: List<Text>) {
  <ul class="danger">
    for i, mistake in mistakes[..min(mistakes.size, most_mistakes_shown)] key i {
      <li>{mistake}</li>
    }
    if mistakes.size > most_mistakes_shown {
      <li>"And {mistakes.size - most_mistakes_shown} more."</li>
    }
  </ul>
}
