// The canvas, which is painted again whenever its scene, its size or its screen changes, and when
// the browser has wiped it by resetting its graphics.
import browser
import ./picture/painter
import ./picture/scene { Scene }

pub view Belt(scene: Scene, description: Str) {
  var canvas: HTMLCanvasElement? = none
  var width = 0
  var pixel_ratio = 0.0
  var resets = 0

  // A browser only tells of a change from one given resolution, so this asks afresh each time.
  task follow_screen {
    loop {
      @pixel_ratio = window.device_pixel_ratio
      _ = await window.match_media("(resolution: {@pixel_ratio}dppx)").next_change()
    }
  }

  task repaint {
    restart on scene, @canvas, @width, @pixel_ratio, @resets

    if @canvas is some(element) { painter.paint(element, scene) }
  }

  <canvas
    role="img"
    aria-label={description}
    on.mount={
      @canvas = element
      ResizeObserver(_ => @width = element.client_width).observe(element)
      element.on_contextrestored(_ => @resets += 1)
    }
  ></canvas>
}
