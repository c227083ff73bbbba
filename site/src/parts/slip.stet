// An entry, drawn as a slip cut from its book.
import icons { Icon }
import ../desk
import ../rules/entries { Role }
import ../words/prose
import ./amended { Amended }

// `mention` is the name to mark, in the entry that it's from.
pub view Slip(mention: Int, on.correct) {
  entry = desk.registry.transcription_of(mention)

  <figure class="slip kind-{entry.kind.name}">
    <figcaption>
      <span class="source">
        <span class="kind">"{entry.kind.title}, {entry.date.year}"</span>
        <cite>{entry.citation()}</cite>
      </span>
      <button class="ghost small" aria-label="Correct {entry.citation()}" on.click={on.correct()}>
        <Icon name={icons.pencil}/>"Correct"
      </button>
    </figcaption>
    <p class="wording">
      <Wording mention={mention} marked={desk.registry.mentions[mention].role}/>
    </p>
    if not entry.note.is_empty() { <p class="note">{entry.note}</p> }
    if desk.registry.entry_of(mention).are_ages_doubted { <p class="note">{prose.doubted_ages}</p> }
    <Amended entry={desk.registry.mentions[mention].entry}/>
  </figure>
}

// The transcription that a mention is in, as a sentence whose names lead to their people, if they
// have any.
pub view Wording(mention: Int, marked: Role? = none) {
  for i, piece in prose.sentence(desk.registry.transcription_of(mention)) key i {
    if piece.role is some(role) and not desk.registry.is_withdrawn(mention) {
      <a href="/people/{desk.registry.beside(mention, role)}">
        if role == marked { <mark>{piece.text}</mark> } else { {piece.text} }
      </a>
    } else {
      {piece.text}
    }
  }
}
