// A rhythm game in which two rival snowmen turn out to be halves of one lullaby.
import ./audio/speaker { Speaker, WebAudio }
import ./session
import ./words

with Speaker = WebAudio {}

view Page() {
  <main on.keydown={hear_key(event)}>
    <p role="status">{words.caption(session.beat, session.is_starting)}</p>
  </main>
}

fn hear_key(event: KeyEvent) {
  if event.key != " " { return }
  event.prevent_default()
  if not event.repeat { session.press(event.time_stamp) }
}
