import widgets/toasts
import widgets/tooltips

import ./diver { Diver }
import ./round_picker { RoundPicker }
import ./slate { Slate }
import ./toolbar { Toolbar }
import ./water { Water }

view Page() {
  <main class="dark">
    <header>
      <h1>"Part " <em>"the"</em> " School"</h1>
      <RoundPicker/>
    </header>
    <div class="play">
      <Water/>
      <Toolbar/>
    </div>
    <aside>
      <Diver/>
      <Slate/>
    </aside>
    <toasts.ToastList/>
    <tooltips.Tooltips/>
  </main>
}
