import icons { Icon }

import ./fish { Kind }
import ./game

// The card waits until the fish are on their way.
pub view ResultCard() {
  var is_shown = false

  task appear {
    await sleep(3s)
    @is_shown = true
  }

  if @is_shown {
    <section class="result" aria-label="Result">
      <h2>"All {game.school.size} counted!"</h2>
      <p>{count_in_words()}</p>
      if game.board.curtains_left() > 0 {
        <p>"And with {game.board.curtains_left().with_noun("curtain")} to spare."</p>
      }
      <div class="choices">
        <button on.click={game.start(game.round)}>"Play again"</button>
        if game.round.next() is some(next) {
          <button class="primary" autofocus on.click={game.start(next)}>
            "Next round" <Icon name={icons.arrow_right}/>
          </button>
        }
      </div>
    </section>
  }
}

fn count_in_words() -> Text {
  var counts = List<Text>()
  for kind in Kind.all {
    count = game.school.count(fish => fish.kind == kind)
    if count > 0 { counts.push("{count} {kind.name}") }
  }

  last = counts.pop() else panic("a school has fish")
  "{counts.join(", ")} and {last}."
}
