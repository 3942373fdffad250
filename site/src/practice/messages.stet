// The drill's messages, which take room of their own, since they mustn't cover it.
import ../saved
import ./drill

pub view Messages() {
  <div class="messages" class.at-top={drill.stage is :resting}>
    if saved.has_failed {
      <p class="alert danger" role="alert">"Your changes couldn't be saved on this device."</p>
    }
    <div class="news" aria-live="polite">
      for i, item in drill.told key i { <p>{item}</p> }
    </div>
  </div>
}
