import icons { Icon }

import ./commands
import ./fish { Kind }
import ./game
import ./play
import ./progress
import ./stage { Wishes }

// The card waits until the fish are on their way.
pub view ResultCard() {
  var is_shown = false

  task appear {
    await sleep(3s)
    @is_shown = true
  }

  if @is_shown {
    <section class="result" aria-label="Result">
      <h2>"All {game.school.size} counted!"</h2>
      <p>{count_in_words()}</p>
      if play.board.curtains_left() > 0 {
        <p>"And with {play.board.curtains_left().with_noun("curtain")} to spare."</p>
      }
      if play.stage is not :open_water(_, _) and play.hints.is_empty() {
        <p class="prize"><span class="pearl"></span>"A pearl, for needing no hints"</p>
      }
      <div class="choices">
        <button on.click={commands.go_to(play.stage)}>"Play again"</button>
        <WayOn/>
      </div>
    </section>
  }
}

view WayOn() {
  match play.stage {
    :open_water(wishes, _) => <Onward label="Another school" on.go={commands.find_school(wishes)}/>
    :made(_) => <Onward label="On to the rounds" on.go={commands.go_to(progress.first_unsolved)}/>
    :round(round) => if round.next() is some(next) {
      <Onward label="Next round" on.go={commands.go_to(:round(next))}/>
    } else {
      <Onward label="On to open water" on.go={commands.find_school(Wishes { curtains: 4 })}/>
    }
  }
}

view Onward(label: Str, on.go) {
  <button class="primary" autofocus on.click={on.go()}>
    {label}<Icon name={icons.arrow_right}/>
  </button>
}

fn count_in_words() -> Text {
  var counts = List<Text>()
  for kind in Kind.all {
    count = game.school.count(fish => fish.kind == kind)
    if count > 0 { counts.push("{count} {kind.name}") }
  }

  last = counts.pop() else panic("a school has fish")
  "{counts.join(", ")} and {last}."
}
