// What the trainer would work on next.
import ./kennel
import ./rules/quirks { notes_on }
import ./words

const most_notes = 3

// `ahead` is what he's getting her ready for.
pub view TrainersNotes(ahead: Str = "Graduation") {
  live found = notes_on(kennel.learned)

  <section class="panel">
    <h2>"The trainer's notes"</h2>
    for note in @found[..min(@found.size, most_notes)] {
      <p class="note">
        <strong>{note.quirk.symptom}</strong><br/>
        {note.quirk.cure}<br/>
        <small class="muted">"Try this: {words.describe(note.scene)}"</small>
      </p>
    }
    if @found.is_empty() {
      <p>
        "She gets everything right that the school can set up. "
        "{ahead} has scenes that she's never met, so it may still surprise her."
      </p>
    } else if @found.size > most_notes {
      <small class="muted">"He has {@found.size - most_notes} more, for later."</small>
    }
  </section>
}
