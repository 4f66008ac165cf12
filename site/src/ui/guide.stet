// A short explanation of the biology, for a student who's new to it.
import widgets/dialog { Dialog }
import ../cell/cell { motors_per_dose }
import ../rules/motors { Team }

pub view Guide(on.close, children: view()) {
  <Dialog class="guide" aria-label="What am I seeing?" on.close={on.close()}>
    <h2 tabindex="-1" autofocus>"What am I seeing?"</h2>
    <p>
      "A nerve cell makes its supplies in the cell body, and has to get them to tips that are far away. "
      "They travel in parcels along microtubules, the short blue fibers. Each fiber has a plus end and a minus end. "
      "In the long axon, all the plus ends point to the tips. In the spiny dendrites, some point back."
    </p>
    <p>
      "Every parcel carries two teams of motors. "
      <strong class="kinesin">"Kinesin"</strong>
      " walks toward the plus end, pulling with {Team.kinesin.force} piconewtons (pN), and "
      <strong class="dynein">"dynein"</strong>
      " walks toward the minus end with {Team.dynein.force}. "
      "A parcel glows in the color of the team that's winning, or "
      <strong class="stalled">"amber"</strong>
      " if it's stalled."
    </p>
    <p>
      "A motor under strain lets go sooner, which leaves more strain for its teammates. "
      "So a losing team tends to fall off all at once, and the parcel runs until that team grabs on again. "
      "Loose motors are swapped with a pool that all the parcels share."
    </p>
    <p>
      "Each dose of the "
      <strong class="drugged">"drug"</strong>
      " puts {motors_per_dose} of one team's motors in the pool out of action until you clear it, or all that are there if that's fewer. "
      "A patch loosens a team's grip in one place, but the drug loosens no grip, and leaves the whole cell short of that team."
    </p>
    <p class="muted">
      "This is a cartoon. Real motors are far smaller, take steps of 8 nanometers, and travel several times slower."
    </p>
    <h3>"Measuring it"</h3>
    <p>
      "Even an untouched cell's traffic changes as it settles, so don't compare before with after. "
      "Results compares the cell with its "
      <strong>"control"</strong>
      ", an unseen twin that begins identical, has the same luck and keeps the same time. "
      "No tool or drug touches it, and neither does the experiment. "
      "Every 10 seconds of the cell's own time, both give a reading of five measures."
    </p>
    <ul>
      <li>
        <strong>"Passes out"</strong>
        " counts the near parcels that got beyond the dashed box's right end in those 10 seconds, and so became far. "
        <strong>"Passes home"</strong>
        " counts the far ones that got beyond its left end, and became near. Going around the box counts too."
      </li>
      <li>
        <strong>"Far parcels"</strong>
        " is how many are far at that moment. Those to the right of the box's middle begin far."
      </li>
      <li>
        <strong>"Loads to axon tips"</strong>
        " and "
        <strong>"loads to other tips"</strong>
        " count the deliveries in those 10 seconds. "
        "The axon's six tips stay its own wherever you move them, and tips that you add count as others."
      </li>
    </ul>
    <p>
      "Choose a measure in the table to graph it. The marks under the graph show when you used each tool, and gave or cleared the drug. "
      "Once a cell is changed, its luck parts from its twin's, so a fifth either way can be chance."
    </p>
    children()
    <footer><button class="primary" on.click={on.close()}>"Back to the cell"</button></footer>
  </Dialog>
}
