import icons { Icon }

import ./commands { Command }
import ./fish { Kind }
import ./fish_art { FishArt }
import ./game
import ./shown
import ./tools

pub view Toolbar() {
  live left = shown.slots.size - shown.curtains.size

  <div class="toolbar" class.making={game.is_making}>
    <p class="curtains-left">
      <span class="spares" aria-hidden="true">
        for i in 0..shown.slots.size { <span class="spare" class.used={i >= @left}></span> }
      </span>
      "{@left} of {shown.slots.size.with_noun("curtain")} left"
    </p>
    if game.is_making { <MakingTools/> }
    <CommandButton command={:add} label="Add"><Icon name={icons.plus}/></CommandButton>
    <CommandButton command={:remove} label="Remove"><Icon name={icons.minus}/></CommandButton>
    <CommandButton command={:undo} label="Undo"><Icon name={icons.undo_2}/></CommandButton>
    <CommandButton command={:redo} label="Redo"><Icon name={icons.redo_2}/></CommandButton>
    if game.is_making {
      <CommandButton command={:clear} label="Start over"><Icon name={icons.eraser}/></CommandButton>
    } else {
      <CommandButton command={:clear} label="Clear"><Icon name={icons.eraser}/></CommandButton>
      <CommandButton command={:hint} label="Hint"><Icon name={icons.lightbulb}/></CommandButton>
    }
  </div>
}

view MakingTools() {
  <div class="tools" role="group" aria-label="Tools for making">
    for kind in Kind.all {
      <Choice tool={:fish(kind)} label={kind.title()}>
        <svg class="sample" viewBox="-24 -20 48 40" aria-hidden="true"><FishArt kind={kind}/></svg>
      </Choice>
    }
    <Choice tool={:pair} label="Pair"><Icon name={icons.heart}/></Choice>
    <Choice tool={:curtain} label="Curtain"><Icon name={icons.bubbles}/></Choice>
    <button
      class="ghost switch"
      aria-label="Equal head counts"
      aria-pressed={game.head_counts == :equal}
      data-tip="Equal head counts"
      on.click={commands.run(:switch_head_counts)}
    >
      <Icon name={icons.equal}/>
      "Equal"
    </button>
  </div>
}

view Choice(tool: tools.Tool, label: Str, children: view()) {
  <button
    class="ghost"
    aria-pressed={tools.chosen == tool}
    on.click={
      // The keys have no pointer to place a fish with, so they add one straight away.
      if tool is :fish(kind) and event.click_count == 0 {
        commands.run(:add_fish(kind))
      } else {
        commands.run(:choose(tool))
      }
    }
  >
    children()
    {label}
  </button>
}

view CommandButton(command: Command, label: Str, children: view()) {
  <button
    class="ghost"
    disabled={not commands.is_available(command)}
    on.click={commands.run(command)}
  >
    children()
    {label}
  </button>
}
