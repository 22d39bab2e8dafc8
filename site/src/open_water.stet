import icons { Icon }
import widgets/dialog

import ./commands
import ./game
import ./header_button { HeaderButton }
import ./progress
import ./stage { Stage, Wishes }

pub view OpenWater() {
  var is_asking = false
  var wishes = Wishes {}

  fn dive() {
    @is_asking = false
    commands.find_school(@wishes)
  }

  fn return_to(stage: Stage) {
    @is_asking = false
    commands.go_to(stage)
  }

  <HeaderButton
    label="Open water"
    short="Open water"
    is_current={game.playing is some(:open_water(_, _))}
    on.click={@is_asking = true}
  >
    <Icon name={icons.infinity}/>
  </HeaderButton>
  if @is_asking {
    <dialog.Dialog class="wishes" aria-label="Choose a school" on.close={@is_asking = false}>
      <form on.submit={dive()}>
        <h2>"Open water"</h2>
        <p>"There's always another school out here, and each one can be parted."</p>
        <label>
          "Curtains"
          <select value={edit @wishes.curtains}>
            <option value="2">"Two, for a paddle"</option>
            <option value="3">"Three, for a swim"</option>
            <option value="4">"Four, for a dive"</option>
            <option value="5">"Five, for the deep"</option>
          </select>
        </label>
        <label>
          <input type="checkbox" role="switch" checked={edit @wishes.wants_equal_counts}/>
          "Equal groups"
        </label>
        <label>
          <input type="checkbox" role="switch" checked={edit @wishes.wants_mates}/>"Mated pairs"
        </label>
        <footer>
          <button type="button" on.click={@is_asking = false}>"Cancel"</button>
          <button class="primary">"Find a school"</button>
        </footer>
        <UnfinishedSchools on.choose={return_to(value)}/>
      </form>
    </dialog.Dialog>
  }
}

view UnfinishedSchools(on.choose: Stage) {
  live schools =
    progress.unfinished.filter(stage => stage is :open_water(_, _) and game.playing != stage)

  if not @schools.is_empty() {
    <p>"Or go back to one that you haven't finished:"</p>
    <div class="unfinished">
      for i, stage in @schools key i {
        :open_water(_, seed) = stage else continue
        <button type="button" on.click={on.choose(stage)}>"No. {seed}"</button>
      }
    </div>
  }
}
