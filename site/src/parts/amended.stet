// What the clerk has added to an entry, drawn to go beside it.
import ../desk
import ../words/changes

pub view Amended(entry: Size) {
  lines = changes.lines(desk.registry, entry)

  if not lines.is_empty() {
    <div class="amended">
      <strong>"Corrected"</strong>
      for i, line in lines key i { <div>{line}</div> }
    </div>
  }
}
