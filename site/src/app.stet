import ./art/staging { Shot }
import ./rules/scene { Scene }
import ./stage { Stage }

view Page() {
  <main>
    <header class="masthead"><h1>"The Dog Who Says " <em>"No"</em></h1></header>
    <Stage
      shot={Shot { stops: [Scene { kind: :water, size: 90 }], beat: :waiting(:wise_refusal) }}
    />
  </main>
}
