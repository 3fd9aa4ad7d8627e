// Draws the world from back to front.
import browser
import gpu
import graphics { Frame, RenderPass }
import shading { Camera2d, black }
import ../world { World }
import ./blob { Blob }
import ./cucumbers { Body }
import ./flakes { Speck }
import ./mud { Face }
import ./palette { Lens }
import ./profile
import ./scenery
import ./stage { Stage }
import ./water
import ./worms

// `tools` are drawn in front of the world.
pub fn draw(canvas: HTMLCanvasElement, world: World, view: Camera2d, lens: Lens, tools: [Blob]) {
  frame = Frame.new(canvas)
  stage = Stage {
    view,
    pixel: view.size.x / F32(frame.width),
    level: world.level,
    time: F32(world.time),
    murk: shading.smoothstep(70, 0, F32(world.oxygen.level)),
  }

  (profiles, face) = (profile.of(world.bed), Face(world.bed, lens, stage))
  frame.render_to_screen(black, (edit pass) => {
    pass.camera = view
    pass.fill(pixel => water.color_at(pixel.position_2d(), profiles, stage))
    draw_sea_life_and_snow(edit pass, world, stage)
    pass.fill_with_alpha(:alpha, pixel => face.color_at(pixel.position_2d(), profiles, stage))
    draw_worms(edit pass, world, lens, stage)
    draw_cucumbers(edit pass, world, lens, stage)
    draw_blobs(edit pass, tools, stage)
  })
}

fn draw_sea_life_and_snow(edit pass: RenderPass, world: World, stage: Stage) {
  pass.draw_quads(
    gpu.Buffer.of(scenery.jellies(stage.level, stage.time)),
    :add,
    jelly => jelly.quad(),
    (pixel, jelly) => jelly.color_at(pixel, stage),
  )
  draw_blobs(edit pass, scenery.sea_pens(world.bed, stage), stage)
  pass.draw_quads(
    gpu.Buffer.of(world.snow.flakes.map(flake => Speck(flake))),
    :alpha,
    speck => speck.quad(),
    (pixel, speck) => speck.color_at(pixel, stage),
  )
}

fn draw_worms(edit pass: RenderPass, world: World, lens: Lens, stage: Stage) {
  present = world.fauna.worms.filter(worm => worm.presence != :away)
  var blobs = List<Blob>()
  for worm in present { worms.add_burrow(edit blobs, worm, world.bed) }
  for worm in present {
    worms.add_body(edit blobs, worm, world.bed.guts[worm.gut], lens, stage.time)
  }

  draw_blobs(edit pass, blobs, stage)
}

fn draw_cucumbers(edit pass: RenderPass, world: World, lens: Lens, stage: Stage) {
  present = world.fauna.cucumbers.filter(cucumber => cucumber.presence != :away)
  var limbs = List<Blob>(), meals = List<Blob>()
  for cucumber in present {
    cucumbers.add_limbs(edit limbs, cucumber, stage.time)
    Body(cucumber).add_meal(edit meals, world.bed.guts[cucumber.gut], lens)
  }

  draw_blobs(edit pass, limbs, stage)
  pass.draw_quads(
    gpu.Buffer.of(present.map(cucumber => Body(cucumber))),
    :alpha,
    body => body.quad(),
    (pixel, body) => body.color_at(pixel, stage),
  )
  draw_blobs(edit pass, meals, stage)
}

fn draw_blobs(edit pass: RenderPass, blobs: [Blob], stage: Stage) {
  pass.draw_quads(
    gpu.Buffer.of(blobs),
    :alpha,
    blob => blob.quad(stage),
    (pixel, blob) => blob.color_at(pixel, stage),
  )
}
