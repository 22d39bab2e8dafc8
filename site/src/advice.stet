// The help that the diver gives.
import ./board { Board }
import ./conditions { has_kinds_apart, has_mates_together }
import ./curtain { Curtain }
import ./fish { Fish, mates_in }

// A curtain of the hidden solution that the player has neither found nor been shown.
pub fn next_hint(board: Board, shown: [Curtain]) -> Curtain? {
  board.puzzle.solution.first_where(
    curtain => not shown.has(curtain) and not is_found(board, curtain)
  )
}

pub fn is_found(board: Board, hint: Curtain) -> Bool {
  board.curtains.any(curtain => divide_alike(board.puzzle.school, curtain, hint))
}

// A curtain that's drawn backward has its sides swapped, but divides the fish just the same.
fn divide_alike(school: [Fish], a: Curtain, b: Curtain) -> Bool {
  agreeing = school.count(fish => a.side_of(fish.at) == b.side_of(fish.at))
  agreeing == 0 or agreeing == school.size
}

pub fn advice(board: Board, hints: [Curtain]) -> Literal {
  if board.is_won() { return "That's all of them. Off they go!" }
  if hints.any(hint => not is_found(board, hint)) { return "Try a curtain along the dashed line." }
  if board.curtains.is_empty() { return briefing(board) }

  if not has_mates_together(board.puzzle.school, board.curtains) {
    "A curtain has come between two mates. Look for the broken heart."
  } else if has_kinds_apart(board.puzzle.school, board.curtains) {
    "The kinds are apart! Now make every group the same size."
  } else if board.curtains_left() > 0 {
    "Curtains that cross make more compartments. Lay another."
  } else {
    "Slide a curtain by its bubbles, or swing it by one of its floats."
  }
}

fn briefing(board: Board) -> Literal {
  has_mates = not mates_in(board.puzzle.school).is_empty()
  match board.puzzle.head_counts {
    :equal if has_mates => "I need equal groups this time, and no mates divided."
    :equal => "This time, every group has to have the same number of fish."
    :free if has_mates => "Fish that share a heart are mates. Don't come between them."
    :free => "I can't count this jumble! Drag across the water to part the kinds."
  }
}
