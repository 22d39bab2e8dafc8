// What the release before "Curtains provided" saved. It's spelled out, so that no change to the
// program's types can change it too.
import test_tabs { BrowserTab, css, open_blank_tab, role }

import ./player { conditions, curtains_left, fish_shown, handles, provided, share, title }

with test_tabs

const link = "school=xOnfTEZvdXIgY29ybmVyc8CaJ2hkwI48GMgYluBkwI48GSwBGMjgZMCOPBm8Ahn0AeBkwI48GSADG"
  + "cIB4GTAXIkZvAIYlgBkwFyJGSADGMgAZMCORRjIGfQB4GTAjkUZLAEZwgHgogJhCrgVgout-LIZ9AEZMAKCi634shn0A"
  + "Rhkgout-LIZhAMZSgGCi634shhkGUoB23fd4956"

const four_corners = `{"name":"Four corners","draft":{"school":[`
  + `{"kind":"snapper","at":{"x":200,"y":150}},{"kind":"snapper","at":{"x":300,"y":200}},`
  + `{"kind":"snapper","at":{"x":700,"y":500}},{"kind":"snapper","at":{"x":800,"y":450}},`
  + `{"kind":"wrasse","at":{"x":700,"y":150},"pair":0},`
  + `{"kind":"wrasse","at":{"x":800,"y":200},"pair":0},`
  + `{"kind":"bream","at":{"x":200,"y":500}},{"kind":"bream","at":{"x":300,"y":450}}],`
  + `"head_counts":"equal","curtains":[{"from":{"x":500,"y":100},"to":{"x":500,"y":560}},`
  + `{"from":{"x":100,"y":330},"to":{"x":900,"y":330}}]}}`

const bookmark = `{"stage":{"round":"sand_flats"},`
  + `"curtains":[{"from":{"x":500,"y":180},"to":{"x":500,"y":480}}],"hints":[],`
  + `"set_aside":[{"stage":{"made":`
  + four_corners
  + `},"curtains":[{"from":{"x":400,"y":100},"to":{"x":600,"y":560}}],`
  + `"hints":[{"from":{"x":100,"y":330},"to":{"x":900,"y":330}}]}],"is_making":false}`

fn open_old_browser() -> BrowserTab {
  tab = open_blank_tab()
  tab.store(:local, "draft", four_corners)
  tab.store(:local, "bookmark", bookmark)
  tab.store(:local, "logbook", `{"solved":["jetty"],"pearls":["jetty"]}`)
  tab.store(:local, "made/{link}", `{"rank":3,"is_solved":true,"has_pearl":true}`)
  tab.visit("/")
  tab
}

fn expect_one_school_with_a_pearl(tab: BrowserTab) {
  tab.click(role(:button, "My schools"))
  expect tab.texts(css("dialog .about > *"))
    == ["Four corners", "8 fish, 2 curtains", "Solved with a pearl"]
  tab.press("escape")
}

test "an old link opens, and its school keeps its pearl, curtains and hints" {
  tab = open_old_browser()
  expect title(tab) == "Sand flats" and handles(tab, 1) == [500, 180, 500, 480]
  expect tab.count(css(".round .pearl")) == 1
  expect_one_school_with_a_pearl(tab)
  tab.visit("/#{link}")
  expect handles(tab, 1) == [400, 100, 600, 560] and tab.count(css(".hint")) == 1
  tab.click("Clear")
  expect curtains_left(tab) == "2 of 2 curtains left"
  expect_one_school_with_a_pearl(tab)
}

test "an old draft opens whole, and shares the link that it did" {
  tab = open_old_browser()
  tab.click("Make a school")
  expect tab.value("The school's name") == "Four corners" and fish_shown(tab).size == 8
  expect conditions(tab) == ["None is mixed", "Now 2, 2, 2, 2", "1 of 1 pairs"]
  expect provided(tab) == "As laid" and share(tab) == "/#{link}"
  tab.visit("/#{link}")
  expect_one_school_with_a_pearl(tab)
}
