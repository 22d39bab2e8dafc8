import icons { Icon }

import ./commands { Command }
import ./game
import ./hand

pub view Toolbar() {
  live left = hand.slots.size - hand.curtains.size

  <div class="toolbar">
    <p class="supply">
      <span class="spares" aria-hidden="true">
        for i in 0..hand.slots.size { <span class="spare" class.used={i >= @left}></span> }
      </span>
      "{@left} of {hand.slots.size.with_noun("curtain")} left"
    </p>
    <Tool command={:add} label="Add"><Icon name={icons.plus}/></Tool>
    <Tool command={:remove} label="Remove"><Icon name={icons.minus}/></Tool>
    <Tool command={:undo} label="Undo"><Icon name={icons.undo_2}/></Tool>
    <Tool command={:redo} label="Redo"><Icon name={icons.redo_2}/></Tool>
    if game.is_making {
      <Tool command={:clear} label="Start over"><Icon name={icons.eraser}/></Tool>
      <button
        class="ghost"
        aria-label="Equal head counts"
        aria-pressed={game.head_counts == :equal}
        data-tip="Equal head counts"
        on.click={commands.run(:switch_head_counts)}
      >
        <Icon name={icons.equal}/>
        "Equal"
      </button>
    } else {
      <Tool command={:clear} label="Clear"><Icon name={icons.eraser}/></Tool>
      <Tool command={:hint} label="Hint"><Icon name={icons.lightbulb}/></Tool>
    }
  </div>
}

view Tool(command: Command, label: Str, children: view()) {
  <button
    class="ghost"
    disabled={not commands.is_available(command)}
    on.click={commands.run(command)}
  >
    children()
    {label}
  </button>
}
