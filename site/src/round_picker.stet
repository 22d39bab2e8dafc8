import ./commands
import ./game
import ./progress
import ./rounds { Round }

pub view RoundPicker() {
  <nav aria-label="Rounds">
    for round in Round.all {
      <button
        class="plain round"
        class.solved={progress.logbook.solved.has(round)}
        aria-label="Round {round.number()}{standing(round)}"
        aria-current={if game.playing == :round(round) { "step" } else { "false" }}
        data-tip={round.title}
        on.click={if game.playing != :round(round) { commands.go_to(:round(round)) }}
      >
        "{round.number()}"
        if progress.logbook.pearls.has(round) { <span class="pearl"></span> }
      </button>
    }
  </nav>
}

fn standing(round: Round) -> Literal {
  if progress.logbook.pearls.has(round) { return ", solved with a pearl" }
  if progress.logbook.solved.has(round) { ", solved" } else { "" }
}
