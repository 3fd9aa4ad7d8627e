// Draws the world from back to front.
import browser
import gpu
import graphics { Frame }
import shading { Camera2d, black }
import ../world { World }
import ./flakes { Speck }
import ./mud { Face }
import ./profile
import ./stage { Stage }
import ./water

pub fn draw(canvas: HTMLCanvasElement, world: World, view: Camera2d) {
  frame = Frame.new(canvas)
  stage = Stage {
    view,
    pixel: view.size.x / F32(frame.width),
    level: world.level,
    time: F32(world.time),
    murk: shading.smoothstep(70, 0, F32(world.oxygen.level)),
  }

  (profiles, face) = (profile.of(world.bed), Face(world.bed, stage))
  frame.render_to_screen(black, (edit pass) => {
    pass.camera = view
    pass.fill(pixel => water.color_at(pixel.position_2d(), profiles, stage))
    pass.draw_quads(
      gpu.Buffer.of(world.snow.flakes.map(flake => Speck(flake))),
      :alpha,
      speck => speck.quad(),
      (pixel, speck) => speck.color_at(pixel, stage),
    )
    pass.fill_with_alpha(:alpha, pixel => face.color_at(pixel.position_2d(), profiles, stage))
  })
}
