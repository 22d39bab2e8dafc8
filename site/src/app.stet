import icons { Icon }
import widgets/dialog
import widgets/shortcuts
import widgets/tooltips

import ./commands
import ./diver { Diver }
import ./game
import ./header_button { HeaderButton }
import ./help { Help }
import ./my_schools { MySchools }
import ./notice { Notices }
import ./open_water { OpenWater }
import ./round_picker { RoundPicker }
import ./screen
import ./sharing { Share }
import ./slate { Slate }
import ./toolbar { Toolbar }
import ./water { Water }

view Page() {
  var listener = shortcuts.Listener()
  var shows_help = false

  <main
    class="dark"
    class.phone={screen.is_phone}
    class.upright-phone={screen.is_upright_phone}
    class.sideways-phone={screen.is_sideways_phone}
    class.short-phone={screen.is_short_phone}
    class.narrow-phone={screen.is_narrow_phone}
    on.keydown={
      if @listener.press(event, commands.keys_in_use) is some(command) { commands.run(command) }
    }
  >
    <header>
      <h1>"Part " <em>"the"</em> " School"</h1>
      <RoundPicker/>
      <OpenWater/>
      <HeaderButton
        label="Make a school"
        short="Make"
        is_current={game.is_making}
        on.click={if not game.is_making { commands.go_to_draft() }}
      >
        <Icon name={icons.pencil}/>
      </HeaderButton>
      <MySchools/>
      <Share/>
      <button
        class="ghost icon"
        aria-label="How to play"
        data-tip="How to play"
        on.click={@shows_help = true}
      >
        <Icon name={icons.circle_question_mark}/>
      </button>
    </header>
    <div class="play">
      <Water/>
      <Toolbar/>
    </div>
    <aside>
      <Diver/>
      <Slate/>
    </aside>
    if @shows_help { <Help on.close={@shows_help = false}/> }
    <dialog.ConfirmDialog/>
    <Notices/>
    <tooltips.Tooltips/>
  </main>
}
