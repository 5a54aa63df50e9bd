// A small, still picture of a scene. The words beside it say the same, so screen readers skip it.
import browser
import ./art/park { Camera }
import ./art/pen { pen_for }
import ./art/scenery
import ./rules/scene { Scene }

fn paint(canvas: HTMLCanvasElement, scene: Scene) {
  pen = pen_for(canvas) else return
  top = if scene.kind.measure == :clearance { min(-280.0, -75.0 - F64(scene.size)) } else { -150.0 }
  camera = Camera { left: scenery.span(scene) / 2.0 - 205.0, width: 410.0, top }
  scale = F64(canvas.client_width) / camera.width
  pen.at(-camera.left * scale, -top * scale, () => {
    park.draw_sky(pen, camera, :morning)
    park.draw_ground(pen, camera)
    scenery.draw_scene(pen, scene, 0.0)
  }, scale: scale)
}

pub view Thumbnail(scene: Scene) {
  <canvas
    class="thumbnail"
    key={scene}
    aria-hidden="true"
    on.mount={paint(element, scene)}
  ></canvas>
}
