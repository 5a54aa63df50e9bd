// What the trainer would work on next.
import ./kennel
import ./rules/quirks { quirks_of }

const most_notes = 3

pub view TrainersNotes() {
  live found = quirks_of(kennel.learned)

  <section class="panel">
    <h2>"The trainer's notes"</h2>
    for quirk in @found[..min(@found.size, most_notes)] {
      <p class="note"><strong>{quirk.symptom}</strong><br/>{quirk.cure}</p>
    }
    if @found.is_empty() {
      <p>"She gets everything right that the school can set up. On to graduation!"</p>
    } else if @found.size > most_notes {
      <small class="muted">"He has {@found.size - most_notes} more, for later."</small>
    }
  </section>
}
