// The canvas, which is painted again whenever its scene or its size changes.
import browser
import ./picture/painter
import ./picture/scene { Scene }

pub view Belt(scene: Scene, description: Str) {
  var canvas: HTMLCanvasElement? = none
  var width = 0

  task repaint {
    restart on scene, @canvas, @width

    if @canvas is some(element) { painter.paint(element, scene) }
  }

  <canvas
    role="img"
    aria-label={description}
    on.mount={
      @canvas = element
      ResizeObserver(_ => @width = element.client_width).observe(element)
    }
  ></canvas>
}
