import widgets/toasts
import ./parts/fonts { DeviceFonts, Fonts }
import ./practice/keys
import ./practice/practice { Practice }
import ./sound/player
import ./sound/speaker { Speaker, WebSpeaker }

with Speaker = WebSpeaker {}, Fonts = DeviceFonts {}

view Page() {
  <div class="page" on.keydown={keys.press(event)}>
    <header>
      <h1>"Mandarin Tone Ear"</h1>
    </header>
    <main>
      if player.has_failed {
        <p class="alert danger" role="alert">
          "This browser wouldn't play the sound. Check that it allows sound here, and try again."
        </p>
      }
      <Practice/>
    </main>
    <toasts.ToastList/>
  </div>
}
