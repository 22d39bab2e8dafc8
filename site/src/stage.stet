// What there is to play: the twelve rounds, any number of schools in open water, and those that
// players have made.
import ./design { Design }
import ./hatchery { Recipe, hatch }
import ./puzzle { Puzzle }
import ./rounds { Round }

pub const schools_in_open_water = 99_999

pub type CurtainCount = Int where 2 <= it <= 5

pub data Wishes {
  curtains: CurtainCount = 3,
  wants_equal_counts: Bool = false,
  wants_mates: Bool = false,
}

pub type Stage = round(Round) | open_water(wishes: Wishes, seed: Int) | made(Design)

fn Wishes.recipe(self) -> Recipe {
  Recipe {
    curtains: @curtains,
    fish: @curtains * if @curtains <= 3 { 8 } else { 6 },
    head_counts: if @wants_equal_counts { :equal } else { :free },
    pairs: if @wants_mates { @curtains } else { 0 },
  }
}

pub fn Stage.puzzle(self) -> Puzzle {
  match self {
    :round(round) => round.puzzle()
    :open_water(wishes, seed) => hatch(wishes.recipe(), seed)
    :made(design) => design.puzzle()
  }
}

pub fn Stage.title(self) -> Text {
  match self {
    :round(round) => round.title
    :open_water(_, seed) => "School no. {seed}"
    :made(design) => design.name
  }
}
