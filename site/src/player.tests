// What a player sees and does, for the page tests.
import json
import test_tabs { BrowserTab, css, open_blank_tab, open_tab, role }

import ./draft { Draft }
import ./fish { Fish, Kind, mates_in }
import ./helpers { four_corners, made }
import ./link { link_to }
import ./logbook { Bookmark }
import ./puzzle { Puzzle }
import ./stage { Wishes }
import ./viewport { Viewport, resize }

pub fn open_round(number: Int, window: Viewport? = none) -> BrowserTab {
  tab = open_tab("/")
  tab.click("Round {number}")
  if window is some(it) { resize(tab, it) }
  tab
}

pub fn open_school(wishes: Wishes, number: Int) -> BrowserTab {
  tab = open_blank_tab()
  tab.store(:local, "bookmark", json.encode(Bookmark { stage: :open_water(wishes, number) }))
  tab.visit("/")
  tab
}

// Opens a page in a window of this size, which has a touch screen.
pub fn open_on_phone(address: Str, window: Viewport) -> BrowserTab {
  tab = open_blank_tab()
  tab.add_touch_screen()
  resize(tab, window)
  tab.visit(address)
  tab
}

pub fn open_draft() -> BrowserTab {
  tab = open_tab("/")
  tab.click("Make a school")
  tab
}

// The mouse and the finger are given places in the puzzle, whichever way the water stands.
fn on_screen(tab: BrowserTab, path: [(Int, Int)]) -> List<(F64, F64)> {
  is_tall = tab.count(css(".tank.tall")) == 1
  path.map(((x, y)) => if is_tall { (F64(y), F64(x)) } else { (F64(x), F64(y)) })
}

pub fn point(tab: BrowserTab, x: Int, y: Int) {
  (right, down) = on_screen(tab, [(x, y)])[0]
  tab.point_at(css("#water"), right, down)
}

// Drags from one place to another, and doesn't let go.
pub fn hold(tab: BrowserTab, x1: Int, y1: Int, x2: Int, y2: Int) {
  point(tab, x1, y1)
  tab.pointer_down()
  point(tab, x2, y2)
}

pub fn drag(tab: BrowserTab, x1: Int, y1: Int, x2: Int, y2: Int) {
  hold(tab, x1, y1, x2, y2)
  tab.pointer_up()
}

pub fn touch(tab: BrowserTab, path: [(Int, Int)]) {
  places = on_screen(tab, path)
  tab.finger_down(css("#water"), places[0].0, places[0].1)
  for (right, down) in places[1..] { tab.finger_move(css("#water"), right, down) }
  tab.finger_up()
}

pub fn solve(tab: BrowserTab, puzzle: Puzzle) {
  for curtain in puzzle.solution {
    drag(tab, curtain.from.x, curtain.from.y, curtain.to.x, curtain.to.y)
  }
}

pub fn press_at(tab: BrowserTab, x: Int, y: Int) { drag(tab, x, y, x, y) }

pub fn leave_the_window(tab: BrowserTab) {
  tab.hide()
  tab.show()
}

// The keys have spaces between them, as in "n left ctrl+z".
pub fn press_keys(tab: BrowserTab, keys: Str, times: Int = 1) {
  for _ in 0..times {
    for key in keys.words() { tab.press(key) }
  }
}

// Makes a draft by the mouse, in water that's empty.
pub fn make(tab: BrowserTab, name: Str, draft: Draft) {
  tab.type("The school's name", name)
  for kind in Kind.all {
    tab.click(kind.title())
    for fish in draft.school.filter(it => it.kind == kind) { press_at(tab, fish.at.x, fish.at.y) }
  }

  tab.click("Pair")
  for (a, b) in mates_in(draft.school) {
    for fish in [a, b] { press_at(tab, fish.at.x, fish.at.y) }
  }

  if draft.head_counts == :equal { tab.click("Equal head counts") }
  tab.click("Curtain")
  for it in draft.curtains { drag(tab, it.from.x, it.from.y, it.to.x, it.to.y) }
}

// Sets "Curtains provided" to "As laid" or a number.
pub fn choose_supply(tab: BrowserTab, choice: Str) { tab.type("Curtains provided", choice) }

pub fn provided(tab: BrowserTab) -> Text {
  value = tab.value("Curtains provided")
  tab.texts(css(".provided option[value='{value}']"))[0]
}

// Starts from a draft that was saved, which is quicker than making it.
pub fn open_saved_draft(name: Str, draft: Draft, has_touch_screen: Bool = false) -> BrowserTab {
  tab = open_blank_tab()
  if has_touch_screen { tab.add_touch_screen() }
  tab.store(:local, "draft", json.fill(`{"name": ?, "draft": ?}`, name, draft))
  tab.visit("/")
  tab.click("Make a school")
  tab
}

pub fn open_four_corners(window: Viewport? = none, has_touch_screen: Bool = false) -> BrowserTab {
  tab = open_saved_draft("Four corners", four_corners(), has_touch_screen: has_touch_screen)
  if window is some(it) { resize(tab, it) }
  tab
}

// The address of a made school, which has Four corners' fish and curtains unless it's given others.
pub fn address_of(name: Str, draft: Draft? = none) -> Text {
  "/#{link_to(made(name, draft else four_corners()))}"
}

// Neither of these curtains is its maker's.
pub fn win_four_corners(tab: BrowserTab) {
  drag(tab, 400, 100, 600, 560)
  drag(tab, 100, 300, 900, 360)
}

// Each fish that's drawn, as in "bream 200 500".
pub fn fish_shown(tab: BrowserTab) -> List<Text> {
  List.filled_by(tab.count(css("#water .fish")), i => {
    fish = "#water .fish:nth-child({i + 1})"
    kind = Kind.all.first_where(it => tab.count(css("{fish} .{it.name}")) == 1)
    place = numbers_in(tab, fish, "transform").map(it => it.to_fixed(0))
    "{kind?.name else "nothing"} {place.join(" ")}"
  })
}

pub fn described(school: [Fish]) -> List<Text> {
  school.map(fish => "{fish.kind.name} {fish.at.x} {fish.at.y}")
}

pub fn conditions(tab: BrowserTab) -> List<Text> { tab.texts(css(".condition small")) }

pub fn says(tab: BrowserTab, words: Str) -> Bool { tab.count(css(".toast"), showing: words) == 1 }

// Presses Share, and gives the link's path and what follows it, which `open_tab` can take.
pub fn share(tab: BrowserTab) -> Text {
  tab.click(role(:button, "Share"))
  link = tab.value("Link")
  tab.press("escape")
  "/#{link.cut('#').1 else panic("the link has no school")}"
}

pub fn title(tab: BrowserTab) -> Text { tab.texts(css(".slate h2"))[0] }

pub fn is_solved(tab: BrowserTab) -> Bool { tab.count(css(".fish.leaving")) > 0 }

// Where a curtain's two handles are drawn.
pub fn handles(tab: BrowserTab, number: Int) -> List<Int> {
  ends = [0, 1].flat_map(end => numbers_in(tab, "#curtain-{number} .end-{end}", "transform"))
  ends.map(it => it.to_int() else panic("a handle is nowhere"))
}

pub fn curtain_count(tab: BrowserTab) -> Int { tab.count(css(".curtain")) }

// What the toolbar says, as in "1 of 2 curtains left".
pub fn curtains_left(tab: BrowserTab) -> Text {
  [words] = tab.texts(css(".curtains-left")) else panic("the toolbar says it once")
  words
}

pub fn tags(tab: BrowserTab) -> List<Text> {
  List.filled_by(tab.count(css(".tag")), i => tab.name_of(css(".tag:nth-child({i + 1})")))
}

// The numbers in an attribute such as "translate(10 20)" or "1,2 3,4".
pub fn numbers_in(tab: BrowserTab, selector: Str, attribute: Str) -> List<F64> {
  text = tab.attribute(css(selector), attribute) else panic("it has no such attribute")
  spaced = text.replace("(", " ").replace(")", " ").replace(",", " ")
  spaced.split(' ').list().filter_map(word => word.to_float())
}
