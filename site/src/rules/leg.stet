// One stop of a watched walk, with what the navigation voice has to say about it. The voice only
// talks: her decisions never see its words.
import ./report { Outcome }
import ./scene { Scene }

// `retort` is what the voice says once she has done the right thing.
pub data Leg { scene: Scene, advice: Text, retort: Text }

pub fn Leg.remark_on(self, outcome: Outcome) -> Text {
  match outcome {
    :safe_go_ahead | :wise_refusal => @retort
    :needless_refusal => "Unbelievable. That time I was actually right."
    :missed_hazard => "So close. Please disregard the man in yellow."
  }
}
