// A chart with a line for each life, from its possible births to its possible deaths.
import ../rules/entries { Kind }
import ../rules/spans { Span }
import ./timeline { Line, offset }

pub view Lifelines(lines: List<Line>, label: Str) {
  window = timeline.window(lines)
  ticks = timeline.ticks(window)

  <figure class="lifelines" aria-label={label}>
    for i, line in lines key i {
      <div class="line" class.main={line.is_main}>
        <span class="label">
          if line.person is some(id) {
            <a href="/people/{id}">{line.label}</a>
            " "
            <small>{line.detail}</small>
          } else {
            {line.label}
          }
        </span>
        <div
          class="track"
          role="img"
          aria-label="Born {line.born.in_words()}, died {line.died.in_words()}"
        >
          for year in ticks { <i class="grid" style.left="{offset(window, year)}%"></i> }
          <Band class="alive" years={line.certain()} window={window}/>
          <Band
            class="died"
            years={line.died}
            window={window}
            data-tip="Died {line.died.in_words()}"
          />
          <Band
            class="born"
            years={line.born}
            window={window}
            data-tip="Born {line.born.in_words()}"
          />
          for at, mark in line.marks key at {
            <i
              class="mark kind-{mark.kind.name}"
              style.left="{(offset(window, mark.year) + offset(window, mark.year + 1)) / 2.0}%"
              data-tip="{mark.kind.title} entry, {mark.year}"
            ></i>
          }
        </div>
      </div>
    }
    <div class="line axis" aria-hidden="true">
      <span></span>
      <div class="years">
        for year in ticks { <span style.left="{offset(window, year)}%">"{year}"</span> }
      </div>
    </div>
    <figcaption>
      <span><i class="born"></i>"Possible birth"</span>
      <span><i class="alive"></i>"Certainly alive"</span>
      <span><i class="died"></i>"Possible death"</span>
      <span>
        for kind in Kind.all { <i class="mark kind-{kind.name}"></i> }
        "Entries"
      </span>
    </figcaption>
  </figure>
}

view Band(years: Span, window: Span, ...i) {
  shown = years.overlap(window)
  if not shown.is_empty() {
    <i
      ...
      class.runs-off-start={years.from < window.from}
      class.runs-off-end={years.to > window.to}
      style.left="{offset(window, shown.from)}%"
      style.right="{100.0 - offset(window, shown.to + 1)}%"
    ></i>
  }
}
