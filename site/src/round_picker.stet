import ./commands
import ./game
import ./rounds { Round }

pub view RoundPicker() {
  <nav aria-label="Rounds">
    for round in Round.all {
      <button
        class="plain round"
        aria-label="Round {round.number()}"
        aria-current={if game.stage == :round(round) { "step" } else { "false" }}
        data-tip={round.title}
        on.click={if game.stage != :round(round) { commands.go_to(:round(round)) }}
      >
        "{round.number()}"
      </button>
    }
  </nav>
}
