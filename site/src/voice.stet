// NaviGator, the navigation app on Amara's phone.
import browser
import icons { Icon }
import ./speech { Speech }

var is_aloud = false

pub view Voice(line: Text) {
  var can_speak = window.supports("speechSynthesis")

  task speak {
    run while @is_aloud
    restart on line

    Speech.say(line)
  }

  fn toggle_sound() {
    @is_aloud = not @is_aloud
    if not @is_aloud { Speech.hush() }
  }

  <div class="caption voice">
    <header>
      <Icon name={icons.navigation}/>
      <b>"NaviGator"</b>
      if @can_speak {
        <button
          class="plain"
          aria-label="Speak aloud"
          title="Speak aloud"
          aria-pressed={@is_aloud}
          on.click={toggle_sound()}
        >
          <Icon name={if @is_aloud { icons.volume_2 } else { icons.volume_x }}/>
        </button>
      }
    </header>
    <p aria-live="polite">{line}</p>
  </div>
}
