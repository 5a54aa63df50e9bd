// The big picture at the top of the page. It follows the shot that it's given, and changes nothing.
import browser
import ./art/park { Weather }
import ./art/pen { pen_for }
import ./art/picture { Frame, focus_for }
import ./art/staging { Shot }
import ./kennel
import ./words

pub view Stage(shot: Shot, has_gold_harness: Bool, weather: Weather = :morning, children: view()) {
  fn animate(canvas: HTMLCanvasElement) {
    var cue = (shot.position, shot.beat), focus = focus_for(shot, 0.0)
    var last_frame = await Window.next_frame() / 1000.0
    var cued_at = last_frame
    loop {
      now = await Window.next_frame() / 1000.0
      if cue != (shot.position, shot.beat) { (cue, cued_at) = ((shot.position, shot.beat), now) }

      // For someone who has asked for less motion, each beat is one still picture.
      is_still = Window.matches_media("(prefers-reduced-motion: reduce)")
      (seconds, elapsed) = if is_still { (0.0, 1.4) } else { (now, now - cued_at) }
      catch_up = if is_still { 1.0 } else { min((now - last_frame) * 9.0, 1.0) }
      focus += (focus_for(shot, elapsed) - focus) * catch_up
      last_frame = now

      pen = pen_for(canvas) else continue
      frame = Frame { shot, coat: kennel.coat, has_gold_harness, weather, seconds, elapsed, focus }
      frame.draw(pen, F64(canvas.client_width), F64(canvas.client_height))
    }
  }

  <div class="stage">
    <canvas
      role="img"
      aria-label={
        if shot.beat is :finished | :celebrating(_) {
          "The end of the walk"
        } else {
          words.describe(shot.scene())
        }
      }
      on.mount={await animate(element)}
    ></canvas>
    children()
  </div>
}
