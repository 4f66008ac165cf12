// The panel that follows one parcel, and keeps the score of its tug of war.
import browser
import shading { vec2 }
import ../cell/cell { Errand }
import ../cell/traffic { Activity }
import ../picture/lens { Lens }
import ../rules/motors { ByTeam, Crew, Team, pull }
import ../world { World }

// The close-up is this many micrometers high.
const field: F32 = 2

data Score { crews: ByTeam<Crew>, activity: Activity, errand: Errand }

pub var canvas: HTMLCanvasElement? = none
var score: Score? = none

pub fn update(seen: World) {
  (id, moving) = (seen.followed, seen.neuron.traffic)
  @score = Score {
    crews: moving.transport.parcels[id].crews,
    activity: moving.activity(id),
    errand: seen.neuron.journeys[id].errand,
  }
}

pub fn lens_for(element: HTMLCanvasElement, seen: World) -> Lens {
  window = vec2(F32(max(element.client_width, 1)), F32(max(element.client_height, 1)))
  Lens.around(seen.gaze, window, field / window.y)
}

table describe(activity: Activity) -> Str {
  :hauled(:kinesin) => "Kinesin is winning"
  :hauled(:dynein)  => "Dynein is winning"
  :deadlocked       => "Stalled"
  :blocked          => "Blocked"
  :free             => "Adrift"
}

table destination(errand: Errand) -> Str {
  :delivering => "on its way to a tip"
  :returning  => "on its way to the cell body"
}

pub view CloseUp() {
  <section id="close-up" class="instrument">
    <h2>
      "One parcel " if @score is some(score) { <small>{destination(score.errand)}</small> }
    </h2>
    <div class="screen">
      <canvas
        role="img"
        aria-label="A close-up of the ringed parcel and its motors."
        on.mount={@canvas = element}
      ></canvas>
    </div>
    <div class="caption score">
      if @score is some(score) {
        <Side team={:dynein} crews={score.crews}/>
        <strong>{describe(score.activity)}</strong>
        <Side team={:kinesin} crews={score.crews}/>
      }
    </div>
  </section>
}

view Side(team: Team, crews: ByTeam<Crew>) {
  <span class={team.name}>
    "{crews.of(team).gripping} of {crews.of(team).carried} hold · {pull(crews, team)} pN"
  </span>
}
