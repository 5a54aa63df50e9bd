// NaviGator, the navigation app on her handler's phone, at Graduation and at work.
import browser
import icons { Icon }
import ./speech { Speech }

var is_aloud = false

pub view Voice(line: Text) {
  var can_speak = window.supports("speechSynthesis")

  task speak {
    run while @is_aloud
    restart on line

    // The line is cut off when the sound is turned off, the next line comes or this view goes.
    on_exit(() => Speech.hush())
    Speech.say(line)
    await sleep(forever)
  }

  <div class="caption voice">
    <header>
      <Icon name={icons.navigation}/>
      <b>"NaviGator"</b>
      if @can_speak {
        <button
          class="plain"
          aria-label="Speak aloud"
          title="Speak aloud"
          aria-pressed={@is_aloud}
          on.click={@is_aloud = not @is_aloud}
        >
          <Icon name={if @is_aloud { icons.volume_2 } else { icons.volume_x }}/>
        </button>
      }
    </header>
    <p aria-live="polite">{line}</p>
  </div>
}
