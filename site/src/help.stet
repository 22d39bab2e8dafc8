import widgets/dialog
import widgets/shortcuts

import ./commands

pub view Help(on.close) {
  <dialog.Dialog class="help" aria-label="How to play" on.close={on.close()}>
    <header>
      <h2>"How to play"</h2>
      <button on.click={on.close()}>"Close"</button>
    </header>
    <div class="halves">
      <div>
        <ul>
          <li>
            <b>"Part the school"</b>
            " so that no compartment holds two kinds of fish. Empty compartments don't count, and you needn't use every curtain."
          </li>
          <li><b>"Lay a curtain"</b> " by dragging across the water."</li>
          <li>
            <b>"Slide it"</b>
            " by its bubbles, or "
            <b>"swing it"</b>
            " by either float. Slide it out of the water to take it back."
          </li>
          <li>
            <b>"It can't rest on a fish."</b>
            " It slips into a gap nearby, or else goes back to where it was."
          </li>
          <li>
            <b>"Later rounds"</b>
            " want the same number of fish in every group, or have mates that mustn't be divided."
          </li>
          <li>
            <b>"Make a school"</b>
            " of your own. Choose a kind, and press the water to place each fish. Then lay the curtains that part them, choose how many to provide, and Share gives you a link to send."
          </li>
        </ul>
        <p class="more">"In a draft, Tab picks a fish too, which you can slide or remove."</p>
        <shortcuts.Sheet class="keys" commands={commands.making_keys}/>
      </div>
      <div>
        <p>
          "Tab picks a curtain. It settles a moment after your last key. To pass a fish, keep pressing the same key, at any pace."
        </p>
        <shortcuts.Sheet class="keys" commands={commands.keys}/>
      </div>
    </div>
  </dialog.Dialog>
}
