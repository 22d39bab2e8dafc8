import ./geometry { signed_distance, spot_of }
import ./helpers { fish_at, level, line, upright }
import ./stage { Stage, Wishes }

test "in open water, each of five curtains finds an opening of its own" {
  set_time_limit(2m)
  wishes = Wishes {
    curtains: 5,
    wants_equal_counts: each(false, true),
    wants_mates: each(false, true),
  }

  for number in 1..=400 {
    school = Stage.open_water(wishes, number).puzzle().school
    var curtains = List<Curtain>()
    for _ in 0..5 {
      lane = opening(school, curtains) else panic("no. {number} has no opening")
      floats = [spot_of(lane.from), spot_of(lane.to)]
      expect school.all(fish => signed_distance(lane, spot_of(fish.at)).abs() > 23.0)
      expect curtains.all(laid => floats.any(float => signed_distance(laid, float).abs() > 30.0))
      expect floats.all(float => 14.0 <= float.x <= 986.0 and 14.0 <= float.y <= 646.0)
      curtains.push(lane)
    }
  }
}

test "an opening lies flat if it must, and there's none if fish or curtains fill every lane" {
  crowd = List.filled_by(26 * 23, i => fish_at(:bream, i % 26 * 40, i / 26 * 30))
  expect opening(crowd, []) is none

  parted = crowd.filter(fish => fish.at.y != 330)
  expect opening(parted, []) == line(650, 330, 350, 330)
  expect opening(parted, [level(360)]) is none
  expect opening(parted, [level(361)]) == line(650, 330, 350, 330)
}

test "an opening may have one float near another curtain" {
  expect opening([], [level(180)]) == line(500, 180, 500, 480)
  expect opening([], [upright(500)]) == line(460, 180, 460, 480)
}
