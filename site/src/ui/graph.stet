// The graph of one measure, cell against control, with a row of marks for each thing that was done.
// Places are percentages, so its text keeps its size however the plot is stretched.
import ../lab/chart { Chart }
import ../lab/measures { Measure }
import ../lab/readings { Note, Reading }

table unit(measure: Measure) -> Str {
  :out or :home               => "Passes in 10 s"
  :far                        => "Parcels"
  :axon_loads or :other_loads => "Loads in 10 s"
}

pub view Graph(taken: List<Reading>, measure: Measure) {
  live plot = Chart(taken, measure)

  <figure class="graph">
    <figcaption>
      <strong>{measure.label}</strong>
      <Key class="of-cell" name="Cell"/>
      <Key class="of-control" name="Control"/>
    </figcaption>
    <span class="count-title">{unit(measure)}</span>
    <svg
      class="plot"
      role="img"
      aria-label="{measure.label} against time, in the cell and its control."
    >
      for count in @plot.labeled_counts() {
        y = @plot.down(count)
        <line class="rule" x1="0" x2="100%" y1="{y}%" y2="{y}%"/>
        <text class="count" x="-6" y="{y}%">"{count}"</text>
      }
      <Line class="of-cell" plot={@plot} counts={@plot.shown.map(it => it.figures.of(measure))}/>
      <Line class="of-control" plot={@plot} counts={@plot.shown.map(it => it.control.of(measure))}/>
    </svg>
    for note in Note.all { <Marks plot={@plot} note={note}/> }
    <svg class="times">
      for seconds in @plot.labeled_times() {
        x = @plot.across(seconds)
        <line class="rule" x1="{x}%" x2="{x}%" y1="0" y2="3"/>
        <text x="{x}%" y="13">"{seconds}"</text>
      }
    </svg>
    <span class="time-title">"Cell's time (seconds)"</span>
  </figure>
}

// The latest reading has a dot, which is all that there is of a first one.
view Line(class: Literal, plot: Chart, counts: List<Int>) {
  live places =
    List.filled_by(counts.size, k => (plot.across(plot.shown[k].seconds), plot.down(counts[k])))

  <g class={class}>
    <svg viewBox="0 0 100 100" preserveAspectRatio="none">
      <polyline points={@places.map(((x, y)) => "{x},{y}").join(" ")}/>
    </svg>
    if @places.last() is some((x, y)) { <circle cx="{x}%" cy="{y}%" r="3.5"/> }
  </g>
}

view Key(class: Literal, name: Str) {
  <span class="key">
    <svg class={class} aria-hidden="true">
      <polyline points="0,6 20,6"/><circle cx="21" cy="6" r="3.5"/>
    </svg>
    {name}
  </span>
}

view Marks(plot: Chart, note: Note) {
  live times = plot.uses_of(note)

  if not @times.is_empty() {
    <span class="tool-name">{note.label}</span>
    <svg
      class="marks {note.name}"
      role="img"
      aria-label="{note.label}, noted at {@times.map(it => "{it}").join(", ")} seconds"
    >
      <line class="rule" x1="0" x2="100%" y1="50%" y2="50%"/>
      for seconds in @times {
        x = plot.across(seconds)
        <line class="mark" x1="{x}%" x2="{x}%" y1="15%" y2="85%"/>
      }
    </svg>
  }
}
