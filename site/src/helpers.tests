// What the page's tests share. The physics has its own, in physics/helpers.tests.
import test_tabs { BrowserTab, becomes_true, css, open_blank_tab, wait }
import vectors { vec3 }
import ./picture/camera { Camera, Pixel }

// Opening the page.

// `swing` and `dares` are put in the browser's storage first. A phone has a touch screen.
pub fn open_playground(
  swing: Str? = none,
  dares: Str? = none,
  is_phone: Bool = false,
) -> BrowserTab {
  tab = open_blank_tab()
  if swing is some(text) { tab.store(:local, "swing", text) }
  if dares is some(text) { tab.store(:local, "dares", text) }
  if is_phone {
    tab.add_touch_screen()
    tab.resize(390, 800)
  }

  tab.visit("/")
  start_frames(tab)
  tab
}

// With less motion the camera stays put, so a flick's speed doesn't depend on when it's made.
pub fn open_still(swing: Str? = none, dares: Str? = none) -> BrowserTab {
  tab = open_playground(swing: swing, dares: dares)
  tab.set_reduced_motion(true)
  wait(200ms)
  tab
}

pub fn reload(tab: BrowserTab) {
  tab.reload()
  start_frames(tab)
}

// A test has to run every frame, so it has few of them.
fn start_frames(tab: BrowserTab) {
  tab.set_frame_rate(12)
  wait(200ms)
}

pub const only_backward = `{"edition":0,"feats":{"bests":[["backward",0]]}}`

// Reading it.

pub fn wraps(tab: BrowserTab) -> List<Text> { tab.texts(css(".count p")) }

pub fn counts(tab: BrowserTab) -> List<Text> { tab.texts(css(".count strong")) }

pub fn hanging(tab: BrowserTab) -> List<Text> { tab.texts(css(".hanging dd")) }

pub fn crossed_out(tab: BrowserTab) -> List<Text> { tab.texts(css("s")) }

// The rules that are crossed out, and the monitor's remark.
pub fn sign(tab: BrowserTab) -> List<Text> { crossed_out(tab) + tab.texts(css("header p")) }

pub const clean_sign: List<Text> = ["Nobody’s watching. Go on."]

// The speed, the highest point, the left and right changes, and the fastest spin.
pub fn figures(tab: BrowserTab) -> List<Text> { tab.texts(css(".report dd")) }

pub fn fairness(tab: BrowserTab) -> Text { tab.texts(css(".fairness")).join("") }

pub fn done(tab: BrowserTab) -> List<Text> { tab.texts(css(".done b")) }

pub fn bests(tab: BrowserTab) -> List<Text> { tab.texts(css(".best")) }

pub fn news(tab: BrowserTab) -> List<Text> { tab.texts(css("[aria-live] > span")) }

pub fn says_unsaved(tab: BrowserTab) -> Bool { tab.has_text(css(".dares"), "couldn’t save") }

// Where a point of the playground is on the stage. How far the camera has moved in is read from
// the size of the park.
pub fn pixel_of(tab: BrowserTab, x: F64, y: F64, z: F64, zoom: F64 = 1.0) -> Pixel {
  stage = tab.bounding_box(css(".stage"))
  closeness = tab.bounding_box(css(".park")).width / stage.width
  Camera { width: stage.width, height: stage.height, zoom, closeness }.lens().project(vec3(x, y, z))
}

pub fn shows_seat_at(tab: BrowserTab, x: F64, y: F64, z: F64, zoom: F64 = 1.0) -> Bool {
  pixel = pixel_of(tab, x, y, z, zoom: zoom)
  color = tab.color_at(css(".swing"), pixel.x, pixel.y)
  color.a == 255 and color.r > 140 and color.g < 110 and color.b < 110
}

// Playing with it.

// The middle of the seat at rest: a 255 cm bar, less 6 cm of bolt, 180 of chain and 15 of yoke.
pub const resting_height = 0.543

pub fn point_to(tab: BrowserTab, x: F64, y: F64, z: F64) {
  pixel = pixel_of(tab, x, y, z)
  tab.point_at(css(".stage"), pixel.x, pixel.y)
}

pub fn catch_resting_seat(tab: BrowserTab) {
  point_to(tab, 0.0, resting_height, 0.0)
  tab.pointer_down()
}

// The camera backs off as the seat is raised, so this corrects its aim, as a person would.
pub fn carry_to(tab: BrowserTab, x: F64, y: F64, z: F64) {
  for _ in 0..3 {
    point_to(tab, x, y, z)
    wait(500ms)
  }
}

// Sweeps the pointer forward from the resting seat at this many meters a second, and lets go.
pub fn flick(tab: BrowserTab, speed: F64) {
  catch_resting_seat(tab)
  for step in 1..=6 {
    wait(16ms)
    point_to(tab, 0.0, resting_height, -speed * 0.016 * F64(step))
  }

  tab.pointer_up()
}

// Throws the seat level from here, at this speed. The flick is one jump of the pointer, so that the
// seat leaves from just where it hangs. A Flick takes a jump after 30 ms at half its speed, and
// past 7 m/s the pointer has to gain twice as much speed as the seat does.
pub fn snap(tab: BrowserTab, speed: F64, x: F64 = 0.0, y: F64 = resting_height, z: F64 = 0.0) {
  pointer_speed = speed.sign() * max(speed.abs(), 2.0 * speed.abs() - 7.0)
  start = pixel_of(tab, x, y, z)
  end = start + (pixel_of(tab, x, y, z - pointer_speed * 0.001) - start) * 60.0
  tab.point_at(css(".stage"), start.x - 0.01, start.y)
  tab.pointer_down()
  tab.point_at(css(".stage"), start.x, start.y)
  wait(30ms)
  tab.point_at(css(".stage"), end.x, end.y)
  tab.pointer_up()
}

pub fn throw(tab: BrowserTab, speed: F64) {
  snap(tab, speed)
  wait(4s)
}

pub fn throw_afresh(tab: BrowserTab, speed: F64) {
  tab.click("Start over")
  snap(tab, speed)
  wait(3s)
}

// Presses Unwind, and expects it to finish in this time.
pub fn unwind(tab: BrowserTab, within: Duration = 15s) {
  tab.click("Unwind")
  expect becomes_true(within, () => tab.count(css(".running")) == 0)
}

pub fn forget_in(tab: BrowserTab, answer: Str = "Forget them") {
  tab.click("Forget my dares")
  tab.click(answer)
}
