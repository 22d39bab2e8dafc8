import icons { Icon }
import storage
import widgets/dialog

import ./commands
import ./design { Design }
import ./game
import ./header_button { HeaderButton }
import ./shelf { Listing }

pub view MySchools() {
  var is_open = false

  <HeaderButton
    label="My schools"
    short="Schools"
    is_current={game.playing is some(:made(_))}
    on.click={@is_open = true}
  >
    <Icon name={icons.fish}/>
  </HeaderButton>
  if @is_open { <Schools on.close={@is_open = false}/> }
}

view Schools(on.close) {
  var listings = List<Listing>()
  live other_tabs = storage.watch(shelf.prefix, on.outside_change: @listings = shelf.listings())

  // A link may be pasted into this tab while the list is open.
  task read_the_list {
    restart on game.playing

    @listings = shelf.listings()
  }

  fn play(design: Design) {
    if game.playing != :made(design) or game.is_won { commands.go_to(:made(design)) }
    on.close()
  }

  action forget(design: Design) {
    skip if running

    is_sure = await dialog.confirm(
      "Forget “{design.name}”?",
      detail: "Its win, pearl, curtains and hints will go too.",
      accept: "Forget",
      is_destructive: true,
    )
    if not is_sure { return }
    commands.forget(design)
    @listings = shelf.listings()
  }

  <dialog.Dialog class="schools" aria-label="My schools" on.close={on.close()}>
    <header>
      <h2>"My schools"</h2>
      <button on.click={on.close()}>"Close"</button>
    </header>
    <div tabindex="-1">
      if @listings.is_empty() {
        <p>"Each made school that you share, or open from a link, is kept here."</p>
      }
      <ul class="list">
        for listing in @listings {
          <Row listing={listing} on.play={play(listing.design)} on.forget={forget(listing.design)}/>
        }
      </ul>
    </div>
  </dialog.Dialog>
}

// Two schools may have one name, so the row says a little more about each.
view Row(listing: Listing, on.play, on.forget) {
  (name, draft) = (listing.design.name, listing.design.draft)

  <li>
    <div class="about">
      <strong dir="auto">{name}</strong>
      <small>"{draft.school.size} fish, {draft.curtains_provided().with_noun("curtain")}"</small>
      if listing.standing.has_pearl {
        <small class="standing"><span class="pearl"></span>"Solved with a pearl"</small>
      } else if listing.standing.is_solved {
        <small class="standing"><Icon name={icons.check}/>"Solved"</small>
      }
    </div>
    <button aria-label="Play {name}" on.click={on.play()}>"Play"</button>
    <button class="ghost" aria-label="Forget {name}" on.click={on.forget()}>"Forget"</button>
  </li>
}
