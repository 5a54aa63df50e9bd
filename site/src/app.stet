import widgets/shortcuts
import widgets/tabs
import ./mind { Mind }
import ./practice { Practice }

table Screen | label: Str {
  practice   | "Practice"
  mind       | "Her mind"
}

var screen = Screen.practice
var listener = shortcuts.Listener()

// A walk may be waiting behind another screen, where a stray key mustn't answer it.
fn press(key: KeyEvent) {
  if @screen != :practice { return }
  if @listener.press(key, practice.commands()) is some(reply) { practice.give(reply) }
}

view Page() {
  <main class="light" on.keydown={press(event)}>
    <header class="masthead">
      <h1>"The Dog Who Says " <em>"No"</em></h1>
      <tabs.Tabs
        id="screens"
        aria-label="Screens"
        items={Screen.all}
        selected={@screen}
        on.select={@screen = value}
      >
        view label(item) { {item.label} }
      </tabs.Tabs>
    </header>
    <tabs.Panel id="screens">
      match @screen {
        :practice => <Practice/>
        :mind => <Mind/>
      }
    </tabs.Panel>
  </main>
}
