// An entry, drawn as a slip cut from its book.
import ../desk
import ../words/prose

// `mention` is the name to mark, in the entry that it's from.
pub view Slip(mention: Int) {
  entry = desk.registry.entry_of(mention)
  marked = desk.registry.mentions[mention].role

  <figure class="slip kind-{entry.kind.name}">
    <figcaption>
      <span class="kind">"{entry.kind.title}, {entry.date.year}"</span>
      <cite>{entry.citation()}</cite>
    </figcaption>
    <p class="wording">
      for i, piece in prose.sentence(entry) key i {
        if piece.role is some(role) {
          <a href="/people/{desk.registry.beside(mention, role)}">
            if role == marked { <mark>{piece.text}</mark> } else { {piece.text} }
          </a>
        } else {
          {piece.text}
        }
      }
    </p>
    if not entry.note.is_empty() { <p class="note">{entry.note}</p> }
  </figure>
}
