// The controls along the top of the page, and what they're set to.
import icons { Icon }

pub table Speed | label: Str | factor: F64 {
  slow          | "¼×"       | 0.25
  normal        | "1×"       | 1.0
  fast          | "3×"       | 3.0
}

pub var speed = Speed.normal
pub var is_paused = false
pub var shows_trails = true

pub view Toolbar() {
  <header class="toolbar">
    <h1>"Tug of War Inside"</h1>
    <div class="row">
      <Playback/>
      <label><input type="checkbox" role="switch" checked={edit @shows_trails}/>"Trails"</label>
    </div>
  </header>
}

view Playback() {
  <button
    class="icon ghost"
    aria-label={if @is_paused { "Play" } else { "Pause" }}
    on.click={@is_paused = not @is_paused}
  >
    <Icon name={if @is_paused { icons.play } else { icons.pause }}/>
  </button>
  <div class="segmented" role="group" aria-label="Speed">
    for choice in Speed.all {
      <button aria-pressed={@speed == choice} on.click={@speed = choice}>{choice.label}</button>
    }
  </div>
}
