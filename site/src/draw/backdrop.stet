// The whole garden has hundreds of plants, so while the camera is still they're drawn from a copy.
import browser

import ./camera { Camera }
import ./foliage { Foliage }
import ./scene { Scene }

pub type Backdrop { foliage: Foliage, picture: OffscreenCanvas, camera: Camera? = none }

pub fn Backdrop.new() -> Backdrop {
  Backdrop { foliage: Foliage(), picture: OffscreenCanvas(1, 1) }
}

pub fn Backdrop.draw(edit self, scene: Scene) {
  canvas = scene.pen.canvas
  if @camera == scene.camera
      and @picture.width == canvas.width
      and @picture.height == canvas.height {
    scene.pen.draw_image(@picture, 0, 0, scene.size.x, scene.size.y)
    return
  }

  Scene { ..scene, time: 0.0 }.draw_ground(@foliage)
  @camera = scene.camera
  @picture.width = canvas.width
  @picture.height = canvas.height
  if @picture.get_context("2d") is some(copier) { copier.draw_image(canvas, 0, 0) }
}
