import json

import ./fish { mates_in }
import ./helpers { at, four_corners, full_house, upright }

test "a fish is refused one unit short of its room, and accepted with just enough" {
  (refused, refusal, accepted) = each(
    (at(259, 150), Refusal.near_a_fish, at(260, 150)),
    (at(523, 250), Refusal.on_a_curtain, at(524, 250)),
    (at(59, 400), Refusal.near_the_edge, at(60, 400)),
    (at(941, 400), Refusal.near_the_edge, at(940, 400)),
    (at(400, 59), Refusal.near_the_edge, at(400, 60)),
    (at(400, 601), Refusal.near_the_edge, at(400, 600)),
  )
  var draft = four_corners()
  expect draft.obstacle(refused) == refusal
  expect draft.place_fish(:snapper, refused) fails _
  expect draft.move_fish(4, refused) fails _
  expect draft == four_corners()
  draft.place_fish(:snapper, accepted)
  expect draft.school.size == 9
}

test "a fish that's moved isn't in its own way, and keeps its mate" {
  var draft = four_corners()
  draft.move_fish(6, at(705, 150))
  expect mates_in(draft.school).map(((a, b)) => (a.at, b.at)) == [(at(705, 150), at(800, 200))]
}

test "a draft takes no 41st fish and no sixth curtain" {
  var draft = full_house()
  expect draft.obstacle(at(100, 190)) is none
  expect draft.place_fish(:snapper, at(100, 190)) fails :full
  expect not draft.put_curtain(5, upright(20)) and draft == full_house()
}

test "a curtain can't be laid on a fish, or moved onto one" {
  var draft = four_corners()
  expect not draft.put_curtain(each(0, 2), upright(310)) and draft == four_corners()
}

test "mates are two single fish of one kind, and removing one leaves the other single" {
  var draft = four_corners()
  expect draft.pair(0, 4) fails :unlike
  draft.pair(1, 2)
  expect draft.pair(0, 1) fails :already_mated
  expect draft.pair(2, 3) fails :already_mated
  expect mates_in(draft.school).size == 2
  draft.remove_fish(2)
  expect mates_in(draft.school).size == 1
  draft.pair(0, 1)
  draft.unpair(6)
  expect mates_in(draft.school).map(((a, b)) => (a.at, b.at)) == [(at(200, 150), at(300, 200))]
}

test "a saved draft is read only if it keeps the rules" {
  saved = json.encode(four_corners())
  expect json.try_decode<Draft>(saved) == four_corners()
  (good, bad) = each(
    (`"x":200,"y":150`, `"x":59,"y":150`),
    (`"x":200,"y":150`, `"x":290,"y":190`),
    (`"x":200,"y":150`, `"x":490,"y":150`),
    (`"x":200,"y":150}`, `"x":200,"y":150},"pair":0`),
    (`"x":200,"y":150}`, `"x":200,"y":150},"pair":1`),
    (`"wrasse","at":{"x":700`, `"bream","at":{"x":700`),
  )
  expect saved.contains(good) and json.try_decode<Draft>(saved.replace(good, bad)) is none
}
