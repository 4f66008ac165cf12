// The panel that follows one parcel, and keeps the score of its tug of war.
import browser
import shading { vec2, white }
import ../cell/journeys { Errand, Journey }
import ../cell/traffic { Activity }
import ../picture/cargo
import ../picture/lens { Lens }
import ../picture/marks { Ring }
import ../rules/motors { ByTeam, Crew, Team, pull }
import ../world { World }

// The close-up is this many micrometers high.
const field: F32 = 2

data Score { crews: ByTeam<Crew>, activity: Activity, journey: Journey }

pub var canvas: HTMLCanvasElement? = none
var score: Score? = none

pub fn update(seen: World) {
  (id, moving) = (seen.followed, seen.neuron.traffic)
  @score = Score {
    crews: moving.transport.parcels[id].crews,
    activity: moving.activity(id),
    journey: seen.neuron.journeys[id],
  }
}

pub fn lens_for(element: HTMLCanvasElement, seen: World) -> Lens {
  window = vec2(F32(max(element.client_width, 1)), F32(max(element.client_height, 1)))
  Lens.around(seen.gaze, window, field / window.y)
}

// The ring is inside the parcel, where it can't hide a motor or take in a neighbor.
pub fn ring(seen: World) -> Ring {
  Ring { at: seen.poses[seen.followed].at, radius: cargo.radius * 0.55, color: white * 5 }
}

table describe(activity: Activity) -> Str {
  :hauled(:kinesin) => "Kinesin is winning"
  :hauled(:dynein)  => "Dynein is winning"
  :deadlocked       => "Stalled"
  :blocked          => "Blocked"
  :free             => "Adrift"
}

table purpose(is_loaded: Bool, errand: Errand) -> Str {
  true  | :outward  => "taking a load to a tip"
  true  | :homeward => "turned back with its load"
  false | :homeward => "empty, on its way home"
  false | :outward  => "empty, and turned back"
}

pub view CloseUp() {
  <section id="close-up" class="instrument">
    <h2>
      "One parcel "
      if @score is some(score) {
        <small>{purpose(score.journey.is_loaded, score.journey.errand)}</small>
      }
    </h2>
    <div class="screen">
      <canvas
        role="img"
        aria-label="A close-up of the ringed parcel and its motors."
        on.mount={@canvas = element}
      ></canvas>
    </div>
    <div class="caption score">
      if @score is some(score) {
        <Side team={:dynein} crews={score.crews}/>
        <strong>{describe(score.activity)}</strong>
        <Side team={:kinesin} crews={score.crews}/>
      }
    </div>
  </section>
}

view Side(team: Team, crews: ByTeam<Crew>) {
  <span class={team.name}>
    "{crews.of(team).gripping} of {crews.of(team).carried} hold · {pull(crews, team)} pN"
  </span>
}
