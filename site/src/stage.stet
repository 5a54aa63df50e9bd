// The big picture at the top of the page.
import browser
import ./art/dog { Dog }
import ./art/park { Camera }
import ./art/pen { pen_for }

fn animate(canvas: HTMLCanvasElement) {
  loop {
    seconds = await Window.next_frame() / 1000.0
    pen = pen_for(canvas) else continue
    scale = F64(canvas.client_height) / 500.0
    camera = Camera {
      left: -400.0,
      width: F64(canvas.client_width) / scale,
      top: park.floor - 500.0,
    }

    pen.at(-camera.left * scale, -camera.top * scale, () => {
      park.draw_park(pen, camera, :morning)
      Dog { coat: :yellow, mood: :eager }.draw(pen, seconds)
    }, scale: scale)
  }
}

pub view Stage() {
  <div class="stage">
    <canvas role="img" aria-label="A dog in a park" on.mount={await animate(element)}></canvas>
  </div>
}
