// The panel that compares a cell with its control.
import browser
import fields
import icons { Icon }
import extra/data_table
import ../cell/experiments { Experiment }
import ../lab/measures { Measure }
import ../lab/readings { Reading, seconds_apart }
import ../lab/report
import ../world { World }
import ./graph { Graph }

data Choice { key number: Int, experiment: Experiment }

var is_open = false
var notebook: List<Reading> = []
var present = Choice { number: 1, experiment: :healthy }
var present_seconds = 0
var chosen_cell = 1
var graphed = Measure.axon_loads

// Every cell that has been kept has a first reading.
live choices = @notebook
    .filter(it => it.seconds == seconds_apart and it.cell != @present.number)
    .map(it => Choice { number: it.cell, experiment: it.experiment })
  + [@present]

live taken = report.of_cell(@notebook, @chosen_cell)

pub fn update(seen: World) {
  for reading in seen.notebook[@notebook.size..] { @notebook.push(reading) }
  @present_seconds = seen.trial.seconds()
  if @present.number != seen.trial.number {
    @present = Choice { number: seen.trial.number, experiment: seen.trial.experiment }
    @chosen_cell = seen.trial.number
  }
}

fn save() {
  Files.download(File([report.to_csv(@notebook)], "results.csv", type: "text/csv"))
}

pub view ResultsButton() {
  <button class="results-button" aria-pressed={@is_open} on.click={@is_open = not @is_open}>
    <Icon name={icons.chart_line}/>
    "Results"
  </button>
}

pub view Results() {
  if @is_open {
    <section id="results" aria-label="Results">
      <header>
        <select aria-label="Cell" value={edit @chosen_cell}>
          for choice in @choices {
            <option value={choice.number}>"Cell {choice.number}: {choice.experiment.title}"</option>
          }
        </select>
        <button disabled={@notebook.is_empty()} on.click={save()}>"Save results"</button>
      </header>
      <Graph taken={@taken} measure={@graphed}/>
      <LastMinute/>
    </section>
  }
}

live coverage: Text = match report.last_minute(@taken) {
  [] => "The first reading is due at {seconds_apart} seconds. It's now {@present_seconds}."
  [first, _, _, _, _, last] =>
    "The last minute: readings from {first.seconds} to {last.seconds} seconds."
  else => "So far, the figures cover {@taken.size * seconds_apart} seconds."
}

data Row { measure: Measure, figure: Text = "", control: Text = "", percentage: Text = "" }
Row is fields.Fields

fn row_for(taken: [Reading], measure: Measure) -> Row {
  both = report.compare(taken, measure) else return Row { measure }
  percentage = if both.percentage() is some(percent) { "{percent}%" } else { "–" }
  Row { measure, figure: "{both.figure}", control: "{both.control}", percentage }
}

const columns: List<data_table.Column> = [
  data_table.column("measure", "Measure", sortable: false),
  data_table.column("figure", "Cell", sortable: false, numeric: true),
  data_table.column("control", "Control", sortable: false, numeric: true),
  data_table.column("percentage", "Percent", sortable: false, numeric: true),
]

view LastMinute() {
  live rows = Measure.all.map(measure => row_for(@taken, measure))
  live figures = data_table.table(@rows, row => row.measure.name, columns)

  <div class="last-minute">
    <p class="coverage">{@coverage}</p>
    <data_table.Table table={@figures} label="The last minute" cards={false}>
      view cell(row, field) {
        if field == "measure" {
          <Chooser measure={row.measure}/>
        } else {
          {@figures.cell_text(row, field)}
        }
      }
    </data_table.Table>
  </div>
}

// Each measure's name in the table also puts it in the graph.
view Chooser(measure: Measure) {
  <label>
    <input
      type="radio"
      name="graphed"
      aria-label="Graph {measure.label}"
      checked={@graphed == measure}
      on.change={@graphed = measure}
    />
    {measure.label}
  </label>
}
