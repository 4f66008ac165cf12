// What the census shows of the drug is tested with the Drug menu, in toolbar.tests.
import shading { vec2 }
import test_tabs { css, wait }
import ../student { drag, open_microscope }
import ../world { World }

with test_tabs

test "the census accounts for every parcel and motor, before and after a cut" {
  set_time_limit(12m)
  tab = open_microscope()
  tab.set_gpu_drawing(false)
  moving = World(1).neuron.traffic
  (parcels, doing) = (moving.transport.parcels, List.filled_by(420, id => moving.activity(id)))
  var expected: List<Text> = [
    "{doing.count(it => it == :hauled(:kinesin))} to +",
    "{doing.count(it => it == :hauled(:dynein))} to −",
    "{doing.count(it => it is :deadlocked | :blocked)} stalled",
    "{parcels.count(parcel => not parcel.is_attached())} adrift",
  ]
  for team in Team.all {
    (holding, pooled) =
      (parcels.sum(parcel => Int(parcel.crews.of(team).gripping)), moving.transport.pool.of(team))
    expected.append(["{holding} hold", "{1300 - holding - pooled} dangle", "{pooled} in the pool"])
  }

  expect tab.texts(css(".account span")) == expected

  drag(tab, "Cut", [vec2(70, 58), vec2(120, 58)])
  tab.click("Play")
  wait(2s)
  expect tab.texts(css(".account span")) != expected
  expect tab.texts(css(".account strong")) == ["420 parcels", "1,300 kinesins", "1,300 dyneins"]
}
