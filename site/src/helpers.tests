import ./curtain { Curtain, Point, X, Y }
import ./design { Design }
import ./draft { Draft, Supply }
import ./fish { Fish, Kind }
import ./stage { Stage }

pub fn line(x1: X, y1: Y, x2: X, y2: Y) -> Curtain {
  Curtain { from: Point { x: x1, y: y1 }, to: Point { x: x2, y: y2 } }
}

pub fn upright(x: X) -> Curtain { line(x, 200, x, 400) }

pub fn level(y: Y) -> Curtain { line(400, y, 600, y) }

pub fn fish_at(kind: Kind, x: X, y: Y, pair: Int? = none) -> Fish {
  Fish { kind, at: Point { x, y }, pair }
}

pub fn at(x: X, y: Y) -> Point { Point { x, y } }

// Four corners has two fish in each quarter of the water, and its two wrasse are mates.
pub const corner_fish: List<Fish> = [
  fish_at(:snapper, 200, 150), fish_at(:snapper, 300, 200), fish_at(:snapper, 700, 500),
  fish_at(:snapper, 800, 450), fish_at(:bream, 200, 500), fish_at(:bream, 300, 450),
  fish_at(:wrasse, 700, 150, pair: 0), fish_at(:wrasse, 800, 200, pair: 0),
]

pub const corner_curtains: List<Curtain> = [line(500, 100, 500, 560), line(100, 330, 900, 330)]

pub fn four_corners() -> Draft { equal_draft(corner_fish, corner_curtains) }

// As many fish and curtains as a draft can have: twenty pairs, in ten compartments of four.
pub fn full_house() -> Draft {
  kinds = [Kind.snapper, :wrasse, :bream, :snapper, :wrasse]
  school = List.filled_by(40, i => {
    fish_at(kinds[i % 10 / 2], 100 + 90 * (i % 10), 120 + 140 * (i / 10), pair: i / 2)
  })

  uprights = [235, 415, 595, 775].map(x => line(x, 40, x, 620))
  equal_draft(school, uprights + [line(40, 330, 960, 330)])
}

// Its fish are as near to its curtain as a draft allows.
pub fn tight() -> Draft {
  snapper = [80, 330, 580].map(y => fish_at(:snapper, 479, y))
  bream = [140, 270, 520].map(y => fish_at(:bream, 527, y))
  free_draft(snapper + bream, [line(503, 100, 503, 560)])
}

pub fn slant() -> Draft {
  snapper = [(268, 180), (508, 360), (748, 540)].map(((x, y)) => fish_at(:snapper, x, y))
  bream = [(212, 80), (452, 260), (692, 440)].map(((x, y)) => fish_at(:bream, x, y))
  free_draft(snapper + bream, [line(200, 100, 800, 550)])
}

pub fn free_draft(school: [Fish], curtains: [Curtain]) -> Draft {
  Draft.of(school, :free, curtains, none) else panic("it breaks a draft's rules")
}

// Makes a draft that has equal head counts, a move at a time.
pub fn equal_draft(school: [Fish], curtains: [Curtain]) -> Draft {
  var draft = Draft()
  draft.switch_head_counts()
  for i, fish in school {
    draft.place_fish(fish.kind, fish.at)
    if school[..i].find_where(it => it.is_mate_of(fish)) is some(mate) { draft.pair(mate, i) }
  }

  for slot, curtain in curtains { expect draft.put_curtain(slot, curtain) }

  draft
}

pub fn providing(supply: Supply?, take draft: Draft) -> Draft {
  var changed = draft
  changed.provide(supply)
  changed
}

pub fn made(name: Str, draft: Draft) -> Stage {
  :made(Design.of(name, draft) else panic("it can't be shared"))
}
