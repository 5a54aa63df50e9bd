import ./rules/scene { Kind, Scene }
import ./stage { Stage }
import ./thumbnail { Thumbnail }

view Page() {
  <main>
    <header class="masthead"><h1>"The Dog Who Says " <em>"No"</em></h1></header>
    <Stage/>
    <div class="row" style.--thumbnail-width="230px">
      for kind in Kind.all {
        size = if kind.measure == :clearance { 170 } else if kind == :puddle { 10 } else { 60 }
        <Thumbnail scene={Scene { kind, size, has_ducks: Int(kind) % 2 == 1 }}/>
      }
    </div>
  </main>
}
