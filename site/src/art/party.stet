// The dog, her partner and the trainer, drawn in their places, and what each of them says.
import ../rules/scene { Partner }
import ./dog { Coat, Dog, Mood }
import ./pen { Pen, ink, paper }
import ./people { Figure, Gesture, Person }
import ./staging { Beat, Places, Spot }

// Her "No." is the taller of her two answers, and its top is this far above the path.
const no_rise = 106.0
const no_scale = 1.6
const bubble_height = 48.0
pub const top_of_her_no = no_rise + bubble_height * no_scale

pub data Party {
  partner: Partner,
  coat: Coat,
  has_gold_harness: Bool,
  is_solo: Bool,
  beat: Beat,
  places: Places,
}

fn mood_in(beat: Beat) -> Mood {
  match beat {
    :imagining(:refuse) | :waiting(:wise_refusal) | :waiting(:needless_refusal) => :firm
    :leaving(_, some(:praise)) | :finished | :celebrating(_) => :proud
    :leaving(_, some(:correct)) => :thoughtful
    :posing | :imagining(_) | :waiting(_) => :eager
    :approaching | :leaving(_, _) => :working
  }
}

table figure_of(partner: Partner) -> Figure {
  :pip   => :pip
  :theo  => :theo
  :amara => :amara
  :wen   => :wen
  :otis  => :otis
}

fn Party.is_blocked(self) -> Bool { @beat is :waiting(outcome) and outcome.trainer_steps_in }

pub fn Party.draw_trainer(self, pen: Pen, spot: Spot, seconds: F64) {
  is_running_back = @is_solo and @is_blocked()
  is_facing_them = is_running_back or (spot.x > @places.dog.x and spot.pace < 0.5)
  gesture: Gesture = if @is_solo and not is_running_back {
    if @beat == :posing { :waving(seconds) } else { :at_ease }
  } else {
    if is_facing_them { :halting } else { :at_ease }
  }

  person = Person { figure: :trainer, gesture, stride: spot.x / 34.0, pace: spot.pace }

  pen.at(
    spot.x,
    spot.y,
    () => person.draw(pen),
    scale: spot.scale() * F64(staging.trainer_height) / people.drawn_height,
    is_mirrored: is_facing_them,
  )
}

fn Party.dog(self) -> Dog {
  Dog {
    coat: @coat,
    mood: mood_in(@beat),
    stride: @places.dog.x / 22.0,
    pace: @places.dog.pace,
    has_graduated: @beat == :celebrating(:diploma),
    has_gold_harness: @has_gold_harness,
  }
}

pub fn Party.draw_dog(self, pen: Pen, seconds: F64) {
  spot = @places.dog
  pen.at(spot.x, spot.y, () => @dog().draw(pen, seconds), scale: spot.scale())
}

pub fn Party.draw_partner(self, pen: Pen) {
  (spot, lead) = (@places.partner, @places.dog)
  scale = spot.scale() * F64(@partner.height) / people.drawn_height
  (ring_x, ring_y) = @dog().harness_ring()
  hand = "{spot.x + people.grip_x * scale} {spot.y + people.grip_y * scale}"
  ring = "{lead.x + ring_x * lead.scale()} {lead.y + ring_y * lead.scale()}"
  pen.line("M{hand} L{ring}", "#5c4433", 4.0)

  person = Person {
    figure: figure_of(@partner),
    gesture: :holding_on,
    stride: spot.x / 34.0,
    pace: spot.pace,
  }

  pen.at(spot.x, spot.y, () => person.draw(pen), scale: scale)
}

// `elapsed` is the number of seconds since the beat began.
pub fn Party.draw_speech(self, pen: Pen, elapsed: F64) {
  match @beat {
    :approaching if elapsed > 0.6 => {
      y = -F64(@partner.height) - 12.0
      pen.at(@places.partner.x, y, () => draw_bubble(pen, "Forward!", ink))
    }
    :imagining(_) | :waiting(_) => @draw_her_answer(pen, min(0.5 + elapsed * 4.0, 1.0))
    :leaving(_, some(:praise)) if elapsed < 1.6 => @draw_hearts(pen, elapsed / 1.6)
    :leaving(_, some(:correct)) if elapsed < 1.6 =>
      pen.at(@places.dog.x + 46.0, @places.dog.y - 102.0, () => draw_bubble(pen, "Noted.", ink))
    else => {}
  }

  if @is_blocked() and elapsed > 0.3 and @places.trainer is some(trainer) {
    pen.at(trainer.x, -186.0, () => draw_bubble(pen, "Stop!", "#b5372b"))
  }
}

fn Party.draw_her_answer(self, pen: Pen, growth: F64) {
  x = @places.dog.x + 12.0
  if mood_in(@beat) == :firm {
    pen.at(x + 20.0, -no_rise, () => draw_bubble(pen, "No.", "#b5372b"), scale: growth * no_scale)
  } else {
    pen.at(x, -102.0, () => draw_bubble(pen, "OK!", "#24705a"), scale: growth * 0.9)
  }
}

fn Party.draw_hearts(self, pen: Pen, progress: F64) {
  heart = "M0 10 C-22 -4 -8 -18 0 -7 C8 -18 22 -4 0 10 Z"
  color = "rgb(226 78 98 / {min(3.0 - progress * 3.0, 1.0)})"
  for (drift, rise) in [(-34.0, 60.0), (2.0, 96.0), (38.0, 70.0)] {
    (x, y) =
      (@places.dog.x + 40.0 + drift * progress.sqrt(), @places.dog.y - 104.0 - rise * progress)
    pen.at(x, y, () => pen.shape(heart, color))
  }
}

// The bubble's tail points at the origin.
fn draw_bubble(pen: Pen, text: Str, color: Str) {
  width = pen.width_of(text, 22.0) + 28.0
  pen.box(-width / 2.0, -45.0, width, 38.0, "#33291f30", corner: 17.0)
  pen.box(-width / 2.0, -bubble_height, width, 38.0, paper, corner: 17.0)
  pen.shape("M-5 -12 L-2 0 L9 -12 Z", paper)
  pen.write(text, 0.0, -28.0, 22.0, color)
}
