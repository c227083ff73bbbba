// What the clerk has added to an entry, drawn to go beside it.
import ../desk
import ../words/changes

pub view Amended(entry: Size) {
  lines = changes.lines(desk.registry, entry)

  if desk.registry.amendments.withdrawals.get(entry) is some(reason) {
    <div class="amended">
      <strong class="danger">"Withdrawn"</strong><div>"Reason: {reason}"</div>
    </div>
  }
  if not lines.is_empty() {
    <div class="amended">
      <strong>"Corrected"</strong>
      for i, line in lines key i { <div>{line}</div> }
    </div>
  }
}
