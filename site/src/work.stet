// Her working life. The player only watches, and nothing here teaches her.
import ./art/staging { lone_shot }
import ./kennel
import ./rules/career { Diploma }
import ./rules/scene { Scene }
import ./stage { Stage }

pub view Work() {
  <Stage shot={lone_shot(Scene { kind: :path, partner: :amara }, :posing)}/>
  <div class="desk">
    if kennel.career.diploma is some(diploma) {
      <Certificate diploma={diploma}/>
    } else {
      <NotYet/>
    }
  </div>
}

view NotYet() {
  <section class="panel">
    <h2>"{kennel.name} must graduate first"</h2>
    <p>
      "Amara, Wen and Otis are waiting for a dog with a diploma. A pass at Graduation earns one."
    </p>
  </section>
}

view Certificate(diploma: Diploma) {
  <section class="panel verdict diploma">
    <small>"The School of Intelligent Disobedience"</small>
    <h2 class="headline">
      if diploma == :honors { "Diploma with honors" } else { "Diploma" }
    </h2>
    <p>"Awarded to {kennel.name}, who knows when to say no."</p>
  </section>
}
