// The controls along the top of the page, and what they're set to.
import icons { Icon }
import widgets/menus { Menu, MenuItem }
import widgets/shortcuts { Command }
import ../cell/cell { Cell, motors_per_dose }
import ../cell/experiments { Experiment }
import ../rules/motors { Team }
import ../tools { Tool }
import ./guide { Guide }
import ./hints
import ./orders
import ./results { ResultsButton }

pub table Speed | label: Str | factor: F64 {
  slow          | "¼×"       | 0.25
  normal        | "1×"       | 1.0
  fast          | "3×"       | 3.0
}

pub var tool = Tool.look
pub var speed = Speed.normal
pub var is_paused = false
pub var shows_trails = true
var is_drugged = false

pub fn update(neuron: Cell) { @is_drugged = neuron.is_drugged() }

fn pick(choice: Tool) {
  @tool = choice
  hints.drop_caption()
}

type Shortcut = pick(Tool) | pause | trails

var listener = shortcuts.Listener()

fn commands() -> List<Command<Shortcut>> {
  Tool.all.map(choice => Command {
    id: Shortcut.pick(choice),
    label: choice.label,
    keys: "{Int(choice) + 1}",
  })
    + [
      Command { id: Shortcut.pause, label: "Pause or play", keys: "p" },
      Command { id: Shortcut.trails, label: "Show or hide trails", keys: "t" },
    ]
}

pub fn press(key: KeyEvent) {
  shortcut = @listener.press(key, commands()) else return
  match shortcut {
    :pick(choice) => pick(choice)
    :pause => @is_paused = not @is_paused
    :trails => @shows_trails = not @shows_trails
  }
}

pub view Toolbar() {
  <header class="toolbar">
    <h1>"Tug of War Inside"</h1>
    <div class="row">
      <Tools/>
      <Experiments/>
      <Drug/>
    </div>
    <div class="row">
      <Playback/>
      <label><input type="checkbox" role="switch" checked={edit @shows_trails}/>"Trails"</label>
      <ResultsButton/>
      <Help/>
    </div>
  </header>
}

view Tools() {
  <div class="segmented tools" role="group" aria-label="Tool">
    for choice in Tool.all {
      <button
        class={choice.name}
        aria-label={choice.label}
        aria-pressed={@tool == choice}
        on.click={pick(choice)}
      >
        <Icon name={choice.icon}/>
        <span class="wide-only">{choice.label}</span>
      </button>
    }
  </div>
}

view Experiments() {
  <Menu aria-label="Experiments">
    view label() {
      <Icon name={icons.flask_conical}/> <span class="wide-only">"Experiments"</span>
    }
    <p id="menu-warning">
      "Each of these replaces this cell with a fresh one. "
      "Its finished readings are kept in Results until you reload."
    </p>
    for choice in Experiment.all {
      <MenuItem aria-describedby="menu-warning" on.click={orders.give(:begin(choice))}>
        {choice.title}
      </MenuItem>
    }
  </Menu>
}

view Drug() {
  <Menu aria-label="Drug">
    view label() {
      <Icon name={icons.pill}/> <span class="wide-only">"Drug"</span>
    }
    for team in Team.all {
      <MenuItem on.click={orders.give(:drug(team))}>"Drug {motors_per_dose} {team.name}s"</MenuItem>
    }
    <MenuItem disabled={not @is_drugged} on.click={orders.give(:clear_drug)}>
      "Clear the drug"
    </MenuItem>
  </Menu>
}

view Help() {
  var is_open = false

  <button class="icon ghost" aria-label="What am I seeing?" on.click={@is_open = true}>
    <Icon name={icons.info}/>
  </button>
  if @is_open {
    <Guide on.close={@is_open = false}>
      <details><summary>"Keys"</summary><shortcuts.Sheet commands={commands()}/></details>
    </Guide>
  }
}

view Playback() {
  <button
    class="icon ghost"
    aria-label={if @is_paused { "Play" } else { "Pause" }}
    on.click={@is_paused = not @is_paused}
  >
    <Icon name={if @is_paused { icons.play } else { icons.pause }}/>
  </button>
  <div class="segmented" role="group" aria-label="Speed">
    for choice in Speed.all {
      <button aria-pressed={@speed == choice} on.click={@speed = choice}>{choice.label}</button>
    }
  </div>
}
