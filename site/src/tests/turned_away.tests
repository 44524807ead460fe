// The switch that shows who's turned away, its marks on the map, and its key.
import shading { Vec2 }
import test_tabs { BrowserTab, TestColor, css, wait }
import ../city/areas { Areas }
import ../city/bridges { Bridge }
import ../city/city { City }
import ../city/island { cell }
import ../rules/routes { Corner }
import ../scene/signs
import ../scene/survey
import ../service/fixtures { opening_scenario }
import ../service/question { Scheme }
import ../service/scenario { Percent }
import ../service/study { Study }
import ./helpers/on_map { are_mostly, click_on, color_on, colors_on, differences, has_hue }
import ./helpers/reading { key_to_marks, switch }
import ./helpers/setup { frame, open_page, skip, twin_world }

with test_tabs

// The doors where the opening plan's third answer refuses someone, from a study outside the page.
fn refused_doors(city: City, floor: Percent) -> List<Corner> {
  question = Scheme.meeting.question(opening_scenario(city), floor, 6)
  var study = Study(city, question)
  while not study.narrow().is_settled() {}
  progress = study.finding().progress_on(question.gist())
  progress.report?.refused_doors else panic("the search is over")
}

// Whether each place has turned toward amber. The glow of an outline nearby turns it toward blue.
fn diamonds_on(tab: BrowserTab, places: [Vec2], bare: [TestColor]) -> List<Bool> {
  List.filled_by(places.size, n => {
    (was, now) = (bare[n], color_on(tab, places[n]))
    (Int(now.r) - now.b) - (Int(was.r) - was.b) > 40
  })
}

test "the map marks just the doors where the third answer refuses people, while that answer stands" {
  set_time_limit(720s)
  (tab, city) = (open_page(gpu: :drawing, is_paused: true), City())
  skip(tab, 2s)
  expect not tab.is_checked(switch) and tab.count(css(".key")) == 0

  // Every third corner is looked at, unless something bright stands there.
  doors: List<Corner> = List
    .filled_by(113, n => Corner(n * 3 + 1))
    .filter(door => color_on(tab, city.corners[door]).r < 80)
  places = doors.map(door => city.corners[door])
  bare = colors_on(tab, places)
  expect doors.size > 60 and doors.has(139)

  tab.click(switch)
  wait(frame)
  expect key_to_marks(tab)
    == "440 refusals at 190 doors in five evenings, by 29 vans with a walk. Larger means more."
  at_first = refused_doors(city, 0)
  expect diamonds_on(tab, places, bare) == doors.map(door => at_first.has(door))

  tab.type("Every area gets", "90")
  expect key_to_marks(tab) == "Refusals will be marked once the search with a walk is over."
  wait(frame)
  expect not diamonds_on(tab, places, bare).has(true)
  skip(tab, 2s)
  expect key_to_marks(tab).starts_with("236 refusals at 127 doors in five evenings, by 35 vans")
  with_floor = refused_doors(city, 90)
  expect diamonds_on(tab, places, bare) == doors.map(door => with_floor.has(door))
  expect tab.texts(css("time")) == ["20:25"]

  click_on(tab, city.corners[139])
  expect tab.is_visible("7 meeting points") and key_to_marks(tab).starts_with("Refusals will be")
  wait(frame)
  expect has_hue(color_on(tab, city.corners[139]), signs.mint)
  expect not diamonds_on(tab, places, bare).has(true)
  skip(tab, 2s)
  expect key_to_marks(tab).contains(" refusals at ")
}

test "the switch outlines the districts, and takes everything away when it's turned off" {
  set_time_limit(720s)
  (tab, city) = (open_page(gpu: :drawing, is_paused: true), City())
  lines = survey.outlines(city, Areas(city, city.walking_routes()))
  places = lines.chunks(12).map(run => run[0].from.mix(run[0].to, 0.5))
  skip(tab, 2s)
  (bare, door) = (colors_on(tab, places), color_on(tab, city.corners[139]))
  tab.click(switch)
  wait(frame)
  expect are_mostly(differences(tab, places, bare))
  expect tab.is_visible("A district. All the rest is Outskirts.")
  expect has_hue(color_on(tab, city.corners[139]), survey.amber)

  tab.click(switch)
  wait(frame)
  expect not differences(tab, places + [city.corners[139]], bare + [door]).has(true)
}

test "the switch works by keyboard, leaves the other keys working, and is off after a reload" {
  tab = open_page()
  tab.press("t")
  expect tab.is_checked(switch)
  tab.press_in(switch, "space")
  expect not tab.is_checked(switch)
  tab.press("t")
  tab.press("2")
  expect tab.is_checked(switch) and tab.attribute("Close streets", "aria-pressed") == "true"
  tab.reload()
  expect not tab.is_checked(switch)
}

test "with the switch on, every tool's click shows, paused or not" {
  set_time_limit(720s)
  (tab, world) = (open_page(gpu: :drawing, is_paused: true), twin_world())
  tab.click(switch)
  skip(tab, 2s)
  tab.set_gpu_drawing(false)
  tab.click(each("Pause", "Slow"))
  tab.click("Follow a van")
  click_on(tab, world.place_of(10))
  wait(frame)
  expect tab.is_visible("Van 11") and key_to_marks(tab).starts_with("440 refusals")
  (key, card) = (tab.bounding_box(css(".turned-away")), tab.bounding_box(css(".van-card")))
  expect key.y + key.height <= card.y
  tab.click("Stop following")

  venue = cell(6, 15).place()
  skip(tab, frame * 2)
  before = colors_on(tab, [venue])
  tab.click("Send a crowd")
  click_on(tab, venue)
  tab.hover("Pause")
  wait(frame)
  expect differences(tab, [venue], before) == [true] and key_to_marks(tab).starts_with("440")

  tab.click("Close streets")
  click_on(tab, Bridge.middle.at)
  expect tab.is_visible("1 closed street") and key_to_marks(tab).starts_with("Refusals will be")
  tab.click("Meeting points")
  click_on(tab, cell(12, 2).place())
  expect tab.is_visible("7 meeting points") and tab.is_checked(switch)
}
