// What the page tells the player in passing, and where that shows.
import browser
import notices
import widgets/toasts

import ./screen

const notice_time = 4s
const warning_time = 10s

// A phone shows a notice in a strip over its header. These are the heights, in pixels, of the strip
// and of the least that's above the water. A test holds them to the style sheets.
table Phone | strip_height: F64 | header_height: F64 {
  upright   | 34.0              | 70.0
  sideways  | 23.0              | 46.0
}

// Once the page has scrolled so far that the strip would be within a pixel of the water, it goes
// to the foot of the window.
var is_at_foot = false

task follow_the_scroll {
  run while screen.is_phone
  restart on screen.is_upright_phone

  phone = if screen.is_upright_phone { Phone.upright } else { Phone.sideways }
  loop {
    @is_at_foot = window.scroll_y > phone.header_height - phone.strip_height - 1.0
    await Window.wait_for(["scroll"])
  }
}

pub view Notices() {
  <toasts.ToastList class.at-foot={@is_at_foot}/>
}

// A phone shows only the latest notice, so there one that has given way has to come again.
pub fn tell(words: Text) {
  if screen.is_phone { toasts.show(words, duration: notice_time) } else { tell_once(words) }
}

// The same notice isn't shown twice at once.
action tell_once(words: Text) {
  skip if running for words

  toasts.show(words, duration: notice_time)
  await sleep(notice_time)
}

// This is for what the player has to put right. It stays longer, and shows every time.
pub fn warn(words: Str) { toasts.show(words, kind: :error, duration: warning_time) }

// On a phone, Stet's own notices wait behind the toasts, so a new one has to be a toast at first.
task tell_stets_notices {
  restart on notices.all

  if screen.is_phone and notices.all.last() is some(latest) { tell(latest.text) }
}
