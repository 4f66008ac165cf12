// The panel that accounts for every parcel and every motor.
import ../cell/cell { Cell }
import ../cell/census { count_motors, count_parcels }
import ../rules/motors { Team }
import ../rules/transport { no_motors }

// Numbers that changed more often than this would be a blur, but the drug shows at once.
const ticks_per_count = 20

// `tone` is a class in style.css.
data Share { key label: Text, count: Int, tone: Literal }
data Account { key title: Text, shares: List<Share> }

var accounts: List<Account> = []
var counted_at = 0
var drugged = no_motors

pub fn update(neuron: Cell, is_paused: Bool) {
  is_recent = (neuron.tick - @counted_at).abs() < ticks_per_count
  if not is_paused and is_recent and neuron.traffic.transport.drugged == @drugged { return }
  @drugged = neuron.traffic.transport.drugged
  @counted_at = neuron.tick
  @accounts = [
    parcel_account(neuron),
    motor_account(neuron, :kinesin),
    motor_account(neuron, :dynein),
  ]
}

fn parcel_account(neuron: Cell) -> Account {
  count = count_parcels(neuron.traffic)
  Account {
    title: "parcels",
    shares: [
      Share { label: "to +", count: count.by_kinesin, tone: "kinesin" },
      Share { label: "to −", count: count.by_dynein, tone: "dynein" },
      Share { label: "stalled", count: count.stalled, tone: "stalled" },
      Share { label: "adrift", count: count.adrift, tone: "free" },
    ],
  }
}

fn motor_account(neuron: Cell, team: Team) -> Account {
  count = count_motors(neuron.traffic, team)
  var shares: List<Share> = [
    Share { label: "hold", count: count.gripping, tone: team.name },
    Share {
      label: "dangle",
      count: count.dangling,
      tone: if team == :kinesin { "kinesin faint" } else { "dynein faint" },
    },
    Share { label: "in the pool", count: count.pooled, tone: "free" },
  ]
  if count.drugged > 0 {
    shares.push(Share { label: "drugged", count: count.drugged, tone: "drugged" })
  }

  Account { title: "{team.name}s", shares }
}

pub view Census() {
  <section id="census" class="instrument">
    <h2>"Census " <small>"the totals never change"</small></h2>
    <div class="accounts">
      for account in @accounts { <Row account={account}/> }
    </div>
    <div class="caption">
      <span class="dynein">"Dynein walks to a fiber's − end"</span>
      <span class="kinesin">"Kinesin to its + end"</span>
    </div>
  </section>
}

view Row(account: Account) {
  <div class="account">
    <p>
      <strong>"{account.shares.sum(share => share.count).with_commas()} {account.title}"</strong>
      for share in account.shares {
        <span class={share.tone}>"{share.count} {share.label}"</span>
      }
    </p>
    <div class="bar">
      for share in account.shares {
        <div class={share.tone} style.flex-grow="{share.count}"></div>
      }
    </div>
  </div>
}
