import ./commands
import ./game
import ./rounds { Round }

pub view RoundPicker() {
  <nav aria-label="Rounds">
    for round in Round.all {
      <button
        class="plain round"
        aria-label="Round {round.number()}"
        aria-current={if round == game.round { "step" } else { "false" }}
        data-tip={round.title}
        on.click={if round != game.round { commands.go_to(round) }}
      >
        "{round.number()}"
      </button>
    }
  </nav>
}
