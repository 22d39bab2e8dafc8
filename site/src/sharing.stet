// Giving out a link to the school that's in the water, and opening one that was sent.
import browser
import icons { Icon }
import router
import widgets/dialog

import ./commands
import ./design { Design, Lack, lacks, name_from }
import ./game
import ./hand
import ./header_button { HeaderButton }
import ./link { link_to, stage_in }
import ./maker
import ./notice
import ./shelf
import ./stage { Stage }

// The link is taken off the address, so that a reload goes by the bookmark.
task open_links {
  restart on router.fragment()

  link = router.fragment()
  if link.is_empty() { return }
  router.replace(Href.on_this_site(router.url.cut('#').0) else "/")
  if stage_in(link) is some(stage) {
    commands.go_to(listed(stage))
  } else {
    notice.warn("That link can't be opened. It may have been cut short, so ask for it again.")
  }
}

fn listed(stage: Stage) -> Stage {
  if stage is :made(design) { :made(shelf.put_first(design)) } else { stage }
}

type Answer = ready(Stage) | lacking(List<Lack>)

pub view Share() {
  var answer: Answer? = none

  // A link that's pasted into this tab mustn't open behind the dialog.
  task close_on_leaving {
    restart on game.playing

    @answer = none
  }

  fn share() {
    hand.empty()
    stage =
      game.playing else Design.of(name_from(maker.name), maker.draft).map(it => Stage.made(it))
    if stage is some(:made(design)) { _ = shelf.put_first(design) }
    @answer = if stage is some(it) { :ready(it) } else { :lacking(lacks(maker.draft)) }
  }

  <HeaderButton label="Share" short="Share" on.click={share()}>
    <Icon name={icons.share_2}/>
  </HeaderButton>
  if @answer is some(shown) {
    <dialog.Dialog class="share" aria-label="Share" on.close={@answer = none}>
      match shown {
        :ready(stage) => <Link stage={stage} on.close={@answer = none}/>
        :lacking(found) => {
          <h2>"Not ready to share"</h2>
          <ul>
            for i, lack in found key i { <li>{in_words(lack)}</li> }
          </ul>
          <footer><button on.click={@answer = none}>"Close"</button></footer>
        }
      }
    </dialog.Dialog>
  }
}

view Link(stage: Stage, on.close) {
  var address = "{window.location.href.cut('#').0}#{link_to(stage)}"
  var status = ""

  action copy_it() {
    restart if running

    @status = if await Clipboard.write(@address) {
      "The link has been copied."
    } else {
      "This browser wouldn't copy the link, so copy it from the box."
    }
  }

  task copy_at_once { copy_it() }

  <h2>"Share " <bdi>{stage.title()}</bdi></h2>
  <p>"Whoever opens this link gets the same school, and none of your progress."</p>
  <input
    aria-label="Link"
    readonly
    autofocus
    value={@address}
    on.focus={document.active_element?.as<HTMLInputElement>()?.select()}
  />
  <p role="status">{@status}</p>
  <footer>
    <button on.click={on.close()}>"Close"</button>
    <button class="primary" on.click={copy_it()}>"Copy"</button>
  </footer>
}

fn in_words(lack: Lack) -> Text {
  match lack {
    :second_kind => "A school needs two kinds of fish or more."
    :kinds_apart(mixed) => "{mixed.with_noun("compartment is", "compartments are")} still mixed."
    :mates_together(divided) =>
      "{divided.with_noun("pair of mates is", "pairs of mates are")} divided."
    :equal_counts => "The head counts aren't equal."
    :enough_curtains(needed, provided) =>
      "It takes {needed} of your curtains to part this school, but it provides only {provided}."
  }
}
