// What the microscope draws, as the page shows it.
import shading { Rgb, Vec2, vec2 }
import test_tabs { BrowserTab, css, wait }
import ../cell/branches { Disc, nucleus }
import ../cell/places
import ../rules/motors { Team }
import ../student { drag, open_microscope, pixel_of, use_drug_menu }
import ./dyes
import ./film
import ./looking { brightest_near, close_up_color, color_at, is_green, is_like, is_magenta }

with test_tabs

test "the cell, its nucleus and its parcels are drawn where they are" {
  set_time_limit(12m)
  tab = open_microscope()
  expect color_at(tab, vec2(110, 90)).b < 30
  expect color_at(tab, nucleus.at).b > 80
  for pose in World(1).poses[..10] { expect color_at(tab, pose.at).g > 140 }
}

test "a tip glows only if it has had a delivery" {
  set_time_limit(12m)
  tab = open_microscope()
  tips = World(1).neuron.membrane.tips
  newest = tips.max_by(tip => tip.last_delivery) else panic("no tips")
  unserved = tips.first_where(tip => tip.last_delivery < 0) else panic("all have been served")
  expect dimmest_around(tab, newest.disc) > 50 and dimmest_around(tab, unserved.disc) < 40
}

fn dimmest_around(tab: BrowserTab, disc: Disc) -> Int {
  around = List.filled_by(6, k => disc.at + shading.direction(F32(k)) * disc.radius / 2)
  around.map(at => color_at(tab, at).g).min() else 0
}

test "a parcel leaves a trail in the color of the team that hauled it" {
  set_time_limit(12m)
  tab = open_microscope()
  seen = World(1)
  (green, magenta) =
    (color_at(tab, lone_trail(seen, dyes.kinesin)), color_at(tab, lone_trail(seen, dyes.dynein)))
  expect green.g > green.r + 25 and magenta.r > magenta.g + 25

  tail = lone_tail(seen, dyes.kinesin)
  expect is_green(color_at(tab, tail))

  tab.click("Trails")
  wait(100ms)
  expect color_at(tab, lone_trail(seen, dyes.kinesin)).g < green.g - 15
  expect not is_green(color_at(tab, tail))
}

// A place that a parcel of this color passed over a second ago, with nothing else bright near it.
fn lone_trail(seen: World, dye: Rgb) -> Vec2 {
  streaks = seen.record.latest(film.shots_kept, _ => true)
  var others = streaks
    .filter(streak => not is_like(streak.color, dye) or streak.shot > seen.record.now() - 10)
    .map(streak => streak.to)
  for team in Team.all {
    others.extend(speck_places(seen, team)[..seen.neuron.traffic.transport.pool.of(team)])
  }

  clearest = streaks.max_by(
    streak => places.nanometers(others.map(other => (other - streak.to).length()).min() else 0)
  )
  (clearest else panic("no trails")).to
}

// A place that a parcel has only just left, in this color, with no other parcel near it.
fn lone_tail(seen: World, dye: Rgb) -> Vec2 {
  streaks = seen.record.latest(
    3,
    streak => is_like(streak.color, dye)
      and seen.poses.count(pose => (pose.at - streak.to).length() < 4) == 1
      and seen.poses.all(pose => (pose.at - streak.to).length() > 0.9),
  )
  streaks[0].from.mix(streaks[0].to, 0.5)
}

test "a parcel's tail has its team's color, and fades within a second" {
  set_time_limit(12m)
  tab = open_microscope()
  seen = World(1)
  expect is_magenta(color_at(tab, lone_tail(seen, dyes.dynein)))
  expect color_at(tab, tail_end(seen)).g < color_at(tab, lone_tail(seen, dyes.kinesin)).g - 60
}

// A place where kinesin was hauling a parcel 0.7 seconds ago, and no parcel has been lately.
fn tail_end(seen: World) -> Vec2 {
  lately = seen.record.latest(5, _ => true)
  earlier = seen.record.latest(
    8,
    streak => streak.shot == seen.record.now() - 7 and is_like(streak.color, dyes.kinesin),
  )
  clearest = earlier.max_by(
    streak => places.nanometers(
      lately.map(other => (other.from - streak.from).length()).min() else 0
    )
  ) else panic("no tails")
  clearest.from.mix(clearest.to, 0.5)
}

test "a laid fiber shows, with a new branch around it, and a cut removes just the fiber" {
  set_time_limit(12m)
  tab = open_microscope()
  (middle, tip_edge) = (vec2(100, 72), vec2(102.9, 80))
  expect brightest_near(tab, middle).b < 40 and brightest_near(tab, tip_edge).b < 40

  drag(tab, "Lay", [vec2(100, 61), vec2(100, 70), vec2(100, 80)])
  expect color_at(tab, middle).g > 65 and brightest_near(tab, tip_edge).b > 60

  drag(tab, "Cut", [vec2(95, 72), vec2(105, 72)])
  expect color_at(tab, middle).g < 45 and color_at(tab, vec2(100, 76)).g > 65
}

test "a fiber's cap and arrows show which way it was laid" {
  set_time_limit(12m)
  tab = open_microscope()

  // It goes up through the middle of the picture, which is where the buttons zoom in.
  drag(tab, "Lay", [vec2(100, 58), vec2(100, 42)])
  expect brightest_near(tab, vec2(100, 42.2)).g > brightest_near(tab, vec2(100, 46)).g + 40

  tab.set_gpu_drawing(false)
  while tab.is_enabled("Zoom in") { tab.click("Zoom in") }
  tab.set_gpu_drawing(true)
  wait(300ms)

  // An arrow that points up has barbs that slope down, by 1.4 pixels for each one that they go out.
  // There's an arrow in every 66 pixels.
  inner = brightest_row(tab, 4, 0, 66)
  expect 2 <= brightest_row(tab, 7, inner - 15, inner + 15) - inner <= 6
}

// Looks down part of a column of pixels. Rows and columns are counted from the picture's middle.
fn brightest_row(tab: BrowserTab, column: Int, top: Int, bottom: Int) -> Int {
  (x, y) = pixel_of(tab, vec2(100, 50))
  rows = List.filled_by(bottom - top, k => top + k)
  rows.max_by(row => tab.color_at(css("#cell"), x + F64(column), y + F64(row)).b)
    else panic("no rows")
}

test "patches show in their team's color, until they're washed off" {
  set_time_limit(12m)
  tab = open_microscope()
  drag(tab, "Loosen kinesin", [vec2(95, 35), vec2(105, 35)])
  drag(tab, "Loosen dynein", [vec2(100, 80)])
  (green, magenta) = (brightest_near(tab, vec2(100, 35)), brightest_near(tab, vec2(100, 80)))
  expect green.g > green.r + 40 and magenta.r > magenta.g + 40

  drag(tab, "Wash", [vec2(95, 35), vec2(105, 35)])
  expect brightest_near(tab, vec2(100, 35)).g < 30
}

test "the motors in the pool are drawn as specks, and no others are" {
  set_time_limit(12m)
  tab = open_microscope()
  seen = World(1)
  team = each(Team.kinesin, Team.dynein)
  specks = speck_places(seen, team)
  pooled = seen.neuron.traffic.transport.pool.of(team)
  expect speck_brightness(tab, seen, specks[..pooled], team) > 80
  expect speck_brightness(tab, seen, specks[pooled..], team) < 60
}

test "a drugged motor has no speck, until the drug is cleared" {
  set_time_limit(12m)
  tab = open_microscope()
  seen = World(1)
  team = each(Team.kinesin, Team.dynein)
  specks = speck_places(seen, team)
  pooled = seen.neuron.traffic.transport.pool.of(team)
  use_drug_menu(tab, "Drug 100 {team.name}s")
  expect speck_brightness(tab, seen, specks[..pooled - 100], team) > 80
  expect speck_brightness(tab, seen, specks[pooled - 100..pooled], team) < 60
  use_drug_menu(tab, "Clear the drug")
  expect speck_brightness(tab, seen, specks[pooled - 100..pooled], team) > 80
}

fn speck_places(seen: World, team: Team) -> List<Vec2> {
  pool.scatter(seen.neuron, team).map(speck => speck.place(seen.seconds()))
}

// Looks through the close-up at one of these places that has nothing else drawn on it.
fn speck_brightness(tab: BrowserTab, seen: World, specks: [Vec2], team: Team) -> Int {
  for at in specks {
    [pose] = seen.poses.filter(pose => (pose.at - at).length() < 1.2)[..] else continue
    if seen.neuron.membrane.tips.any(tip => tip.disc.depth(at) > 0) { continue }
    is_on_fiber = seen.neuron.traffic.transport.tracks.sites.any(
      (_, site) => site.is_within(250, places.to_point(at))
    )
    if is_on_fiber or (pose.at - at).length() < 0.8 or (pose.middle().y - at.y).abs() > 0.9 {
      continue
    }

    drag(tab, "Look", [pose.at])
    color = close_up_color(tab, pose, at)
    return if team == :kinesin { color.g } else { color.r }
  }

  panic("no speck is in the clear")
}
