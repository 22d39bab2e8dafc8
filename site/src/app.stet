import widgets/toasts
import widgets/tooltips

import ./round_picker { RoundPicker }
import ./water { Water }

view Page() {
  <main class="dark">
    <header>
      <h1>"Part " <em>"the"</em> " School"</h1>
      <RoundPicker/>
    </header>
    <div class="play"><Water/></div>
    <toasts.ToastList/>
    <tooltips.Tooltips/>
  </main>
}
