// How a test points at places on the map, and reads the picture there.
import shading { Rgb, Vec2, vec2, vec3 }
import test_tabs { BrowserTab, TestColor, css, wait }
import ../../city/city { City }
import ../../rules/routes { Corner }
import ../../scene/lens { Lens }
import ./setup { frame }

// A lens like the page's, before anyone has zoomed.
pub fn lens_of(tab: BrowserTab) -> Lens {
  var lens = Lens()
  box = tab.bounding_box(css("canvas"))
  lens.window = vec2(F32(box.width), F32(box.height))
  lens
}

pub fn point_to(tab: BrowserTab, at: Vec2) {
  pixel = lens_of(tab).to_pixel(at)
  tab.point_at(css("canvas"), F64(pixel.x), F64(pixel.y))
}

pub fn click_on(tab: BrowserTab, at: Vec2) {
  point_to(tab, at)
  tab.pointer_down()
  tab.pointer_up()
}

pub fn click_corner(tab: BrowserTab, corner: Corner) { click_on(tab, City().corners[corner]) }

// The corner has to have one of the 33 points that "Line avenues" places.
pub fn remove_and_put_back(tab: BrowserTab, corner: Corner) {
  for count in [32, 33] {
    click_corner(tab, corner)
    expect tab.is_visible("{count} meeting points")
  }
}

pub fn follow(tab: BrowserTab, at: Vec2) {
  tab.click("Follow a van")
  click_on(tab, at)
  wait(frame)
}

// Tabs to the map from the control before it.
pub fn tab_to_map(tab: BrowserTab) {
  tab.press_in("How it works", "tab")
  expect tab.is_focused(css("canvas"))
}

// ## Reading the picture

pub fn color_on(tab: BrowserTab, at: Vec2) -> TestColor {
  pixel = lens_of(tab).to_pixel(at)
  tab.color_at(css("canvas"), F64(pixel.x), F64(pixel.y))
}

pub fn colors_on(tab: BrowserTab, places: [Vec2]) -> List<TestColor> {
  places.map(at => color_on(tab, at))
}

pub fn vividness(color: TestColor) -> Int {
  Int(max(color.r, max(color.g, color.b))) - min(color.r, min(color.g, color.b))
}

// Whether a pixel is vivid, and has about the same balance of red, green and blue as a color.
pub fn has_hue(pixel: TestColor, color: Rgb) -> Bool {
  seen = vec3(F32(pixel.r), F32(pixel.g), F32(pixel.b)).normalize_or_zero()
  wanted = color.to_srgb()
  vividness(pixel) > 50 and seen.dot(vec3(wanted.r, wanted.g, wanted.b).normalize_or_zero()) > 0.98
}

// Whether each place now looks plainly different.
pub fn differences(tab: BrowserTab, places: [Vec2], before: [TestColor]) -> List<Bool> {
  List.filled_by(places.size, n => {
    (was, now) = (before[n], color_on(tab, places[n]))
    (now.r - was.r).abs() + (now.g - was.g).abs() + (now.b - was.b).abs() > 60
  })
}

// Things cover each other in a busy city, so a few that are looked for may be hidden.
pub fn are_mostly(sightings: [Bool]) -> Bool {
  sightings.size >= 3 and sightings.count(is_seen => is_seen) * 3 >= sightings.size * 2
}
