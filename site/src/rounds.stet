// The twelve rounds, from the shallows down.
import ./conditions { HeadCounts }
import ./hatchery { Recipe, hatch }
import ./puzzle { Puzzle }

pub table Round | title: Str | curtains: Size | fish: Size | head_counts: HeadCounts | pairs: Size
    | seed: Int {
  jetty      | "Off the jetty"   | 1 | 18 | :free  | 0 | 1
  sand_flats | "Sand flats"      | 2 | 15 | :free  | 0 | 2
  seagrass   | "Seagrass meadow" | 2 | 22 | :free  | 0 | 3
  coral      | "Coral garden"    | 3 | 21 | :free  | 0 | 17
  pools      | "Twin pools"      | 2 | 16 | :equal | 0 | 5
  ledge      | "Urchin ledge"    | 3 | 24 | :equal | 0 | 6
  cove       | "Courting cove"   | 2 | 17 | :free  | 3 | 7
  kelp       | "Kelp forest"     | 3 | 25 | :free  | 4 | 8
  channel    | "The channel"     | 4 | 29 | :free  | 0 | 9
  arch       | "The arch"        | 3 | 24 | :equal | 4 | 10
  wreck      | "The wreck"       | 4 | 32 | :equal | 5 | 11
  drop_off   | "The drop-off"    | 5 | 30 | :equal | 6 | 12
}

pub fn Round.number(self) -> Int { Int(self) + 1 }

pub fn Round.next(self) -> Round? { Round.all.get(Int(self) + 1) }

pub fn Round.puzzle(self) -> Puzzle {
  hatch(
    Recipe { curtains: @curtains, fish: @fish, head_counts: @head_counts, pairs: @pairs },
    @seed,
  )
}
