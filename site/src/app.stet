import widgets/shortcuts
import ./practice { Practice }

var listener = shortcuts.Listener()

view Page() {
  <main
    class="light"
    on.keydown={
      if @listener.press(event, practice.commands()) is some(reply) { practice.give(reply) }
    }
  >
    <header class="masthead"><h1>"The Dog Who Says " <em>"No"</em></h1></header>
    <Practice/>
  </main>
}
