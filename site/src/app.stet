import widgets/dialog
import widgets/tabs
import widgets/toasts
import ./compare/compare { Compare }
import ./homework/offer { Offer }
import ./homework/setting { SetHomework }
import ./parts/fonts { DeviceFonts, Fonts }
import ./practice/drill
import ./practice/keys
import ./practice/practice { Practice }
import ./progress/progress { Progress }
import ./rules/student { Student }
import ./rules/studying
import ./rules/turns { Turn }
import ./saved
import ./screens { Screen }
import ./sound/player
import ./sound/speaker { Speaker, WebSpeaker }

with Speaker = WebSpeaker {}, Fonts = DeviceFonts {}

// A student's record is erased, or their homework dropped, only when they've just agreed to that.
claim before saved.forget_everything() { dialog.confirm returned true }
claim before saved.drop_homework(_) { dialog.confirm returned true }
claim never uses Student.drop_homework except [saved.drop_homework]

// A link changes nothing, except through a handler of the dialog that asks whether to take it.
claim never uses Student.take_homework except [offer.accept]
claim never uses offer.accept except [offer.OfferDialog]

// Nothing else saves, apart from checking an answer.
claim never uses Storage.set except [
  saved.forget_everything,
  saved.drop_homework,
  offer.accept,
  drill.check,
]

// A word counts as heard only once the loudspeaker has said that it's playing that very sound, and
// not for the homework's panel.
claim before Turn.hear(_, hum) { player.begin(hum, :main_area) returned true }

// What's played for the panel is a studied word, and so sounds as it would if it were dealt.
claim before player.begin(hum, from) {
  from == :main_area or any studying.hum_for(_) returned studied { hum == studied }
}

// Only a checked turn is recorded, with the voice and the widths that it was heard in.
claim before Student.record(_, attempt, played) {
  any Turn.check(_) returned some(answered) {
    attempt == answered.attempt() and played == answered.question().widths
  }
}

// Nothing else counts toward homework, and it counts for the word that was heard.
claim before Student.count_for_homework(_, word, attempt) {
  any Turn.check(_) returned some(answered) {
    attempt == answered.attempt() and word == answered.question().word
  }
}

// Only the action that plays a sealed word may ask for its tones.
claim never uses Turn.hum except [drill.replay]

// Only the Check button's handler may unseal it, or a view could check a copy with made-up picks.
claim never uses Turn.check except [drill.check]

view Page() {
  <div
    class="page on-{screens.current.name}"
    class.silent={player.has_failed}
    on.keydown={if screens.current == :practice { keys.press(event) }}
  >
    <header>
      <h1><img src="/icon.svg" alt="" width="32" height="32"/>"Mandarin Tone Ear"</h1>
      <tabs.Tabs
        id="screens"
        aria-label="Screens"
        items={Screen.all}
        selected={screens.current}
        on.select={screens.open(value)}
      >
        view label(tab) { {tab.label} }
      </tabs.Tabs>
    </header>
    <main>
      if player.has_failed {
        <p class="alert danger no-sound" role="alert">
          "This browser wouldn’t play the sound. Check that it allows sound here, and try again."
        </p>
      }
      <Offer on.practice={screens.open(:practice)}/>
      <tabs.Panel id="screens">
        match screens.current {
          :practice => <Practice/>
          :compare => <Compare/>
          :progress => <Progress on.practice={screens.open(:practice)}/>
          :setting => <SetHomework/>
        }
      </tabs.Panel>
    </main>
    <toasts.ToastList/>
    <dialog.ConfirmDialog/>
  </div>
}
