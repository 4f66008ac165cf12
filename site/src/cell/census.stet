// Counts the parcels and the motors, by what each is doing.
import ../rules/motors { Team }
import ./traffic { Traffic }

pub data ParcelCount { by_kinesin: Int = 0, by_dynein: Int = 0, stalled: Int = 0, adrift: Int = 0 }

pub data MotorCount { gripping: Int, dangling: Int, pooled: Int, drugged: Int }

pub fn count_parcels(moving: Traffic) -> ParcelCount {
  claim result.by_kinesin + result.by_dynein + result.stalled + result.adrift
    == moving.transport.stock.parcels
  claim result.adrift == moving.transport.parcels.count(parcel => not parcel.is_attached())

  var count = ParcelCount {}
  for id in 0..moving.transport.parcels.size {
    invariant count.by_kinesin + count.by_dynein + count.stalled + count.adrift == id

    match moving.activity(id) {
      :hauled(:kinesin) => count.by_kinesin += 1
      :hauled(:dynein) => count.by_dynein += 1
      :deadlocked | :blocked => count.stalled += 1
      :free => count.adrift += 1
    }
  }

  count
}

pub fn count_motors(moving: Traffic, team: Team) -> MotorCount {
  claim result.gripping + result.dangling + result.pooled + result.drugged
    == moving.transport.stock.motors.of(team)
  claim result.pooled == moving.transport.pool.of(team)
    and result.drugged == moving.transport.drugged.of(team)

  MotorCount {
    gripping: moving.transport.parcels.sum(parcel => Int(parcel.crews.of(team).gripping)),
    dangling: moving.transport.parcels.sum(parcel => Int(parcel.crews.of(team).dangling())),
    pooled: moving.transport.pool.of(team),
    drugged: moving.transport.drugged.of(team),
  }
}
