import icons { Icon }

import ./commands { Command }
import ./fish { Kind }
import ./fish_art { FishArt }
import ./game
import ./hand
import ./net

pub view Toolbar() {
  live left = hand.slots.size - hand.curtains.size

  <div class="toolbar" class.making={game.is_making}>
    <p class="curtains-left">
      <span class="spares" aria-hidden="true">
        for i in 0..hand.slots.size { <span class="spare" class.used={i >= @left}></span> }
      </span>
      "{@left} of {hand.slots.size.with_noun("curtain")} left"
    </p>
    if game.is_making { <MakingTools/> }
    <Tool command={:add} label="Add"><Icon name={icons.plus}/></Tool>
    <Tool command={:remove} label="Remove"><Icon name={icons.minus}/></Tool>
    <Tool command={:undo} label="Undo"><Icon name={icons.undo_2}/></Tool>
    <Tool command={:redo} label="Redo"><Icon name={icons.redo_2}/></Tool>
    if game.is_making {
      <Tool command={:clear} label="Start over"><Icon name={icons.eraser}/></Tool>
    } else {
      <Tool command={:clear} label="Clear"><Icon name={icons.eraser}/></Tool>
      <Tool command={:hint} label="Hint"><Icon name={icons.lightbulb}/></Tool>
    }
  </div>
}

view MakingTools() {
  <div class="tools" role="group" aria-label="Tools for making">
    for kind in Kind.all {
      <Choice tool={:fish(kind)} label={kind.title()}>
        <svg class="sample" viewBox="-24 -20 48 40" aria-hidden="true"><FishArt kind={kind}/></svg>
      </Choice>
    }
    <Choice tool={:pair} label="Pair"><Icon name={icons.heart}/></Choice>
    <Choice tool={:curtain} label="Curtain"><Icon name={icons.bubbles}/></Choice>
    <button
      class="ghost switch"
      aria-label="Equal head counts"
      aria-pressed={game.head_counts == :equal}
      data-tip="Equal head counts"
      on.click={commands.run(:switch_head_counts)}
    >
      <Icon name={icons.equal}/>
      "Equal"
    </button>
  </div>
}

view Choice(tool: net.Tool, label: Str, children: view()) {
  <button
    class="ghost"
    aria-pressed={net.tool == tool}
    on.click={
      // The keys have no pointer to place a fish with, so they add one straight away.
      if tool is :fish(kind) and event.click_count == 0 {
        commands.run(:add_fish(kind))
      } else {
        commands.run(:choose(tool))
      }
    }
  >
    children()
    {label}
  </button>
}

view Tool(command: Command, label: Str, children: view()) {
  <button
    class="ghost"
    disabled={not commands.is_available(command)}
    on.click={commands.run(command)}
  >
    children()
    {label}
  </button>
}
