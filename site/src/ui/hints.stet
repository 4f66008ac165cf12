// The line of text on the picture. It's an experiment's caption, or else it's about the chosen
// tool, unless Lay can't work.
import ../cell/cell { Cell }
import ../cell/experiments { Experiment }
import ../cell/pen
import ../tools { Tool }
import ../world { Order }

var captioned: Experiment? = none
var has_tubulin = true

pub fn update(neuron: Cell) { @has_tubulin = pen.has_tubulin(neuron.traffic) }

// A caption describes the cell as its experiment left it, so it goes with the first change to that.
pub fn hear(order: Order) {
  match order {
    :begin(experiment) => @captioned = experiment
    :lay(_, _) | :brush(_, _, _, _) | :drug(_) => drop_caption()
    :follow_nearest(_) => {}

    // These only change the cell after a fiber or a dose, which has taken the caption down.
    :stop_laying | :clear_drug => {}
  }
}

pub fn drop_caption() { @captioned = none }

pub view Hint(tool: Tool) {
  live words: Text = if tool == :lay and not @has_tubulin {
    "The tubulin has run out. Cutting fibers gives some back."
  } else if @captioned is some(experiment) {
    experiments.what_to_watch(experiment)
  } else {
    tools.hint(tool)
  }

  <p class="hint">{@words}</p>
}
