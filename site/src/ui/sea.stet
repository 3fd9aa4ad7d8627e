// The canvas, and the loop that passes input to the world, steps it and draws it.
import browser
import gpu
import graphics
import shading { Vec2, vec2 }
import ../camera { Camera }
import ../draw/scene
import ../history
import ../world { World }
import ./coring
import ./heading
import ./toolbar

// A press lets go of a handful at once, and then a steady stream for as long as it's held.
const handful = 60
const grains_per_second: F32 = 240

var screen: HTMLCanvasElement? = none
var has_gpu: Bool? = none
var camera = Camera()

// The pointer's place is in pixels. `has_pressed` keeps a tap that's over before the next frame.
var pointer = Vec2.zero()
var is_held = false
var has_pressed = false

// A browser may take its GPU away, as after a long sleep, and then have none for a while.
task find_gpu {
  loop {
    @has_gpu = await gpu.start()
    if @has_gpu == true {
      await gpu.lost()
      @has_gpu = none
    }

    await sleep(2s)
  }
}

// The world is kept on the CPU, so it only waits while there's no GPU, and loses nothing.
task play {
  var last_frame = await Window.next_frame()
  var world = history.world_today(1)
  loop {
    now = await Window.next_frame()

    // A hidden tab gets no frames, so the gap is limited to the longest step.
    seconds = F32(min(now - last_frame, 100.0) / 1000.0)
    last_frame = now
    canvas = @screen else continue
    if @has_gpu != true { continue }

    (width, height) = Window.size()
    @camera.resize(F32(width), F32(height))
    obey(edit world, seconds)
    for _ in 0..toolbar.pace { world.step(seconds) }
    heading.report(world)
    graphics.resize_to_display(canvas)
    scene.draw(canvas, world, @camera.view(world.level), coring.tube(world.bed))
  }
}

fn obey(edit world: World, seconds: F32) {
  world.supply_oxygen(toolbar.supply)
  for material in toolbar.take_layers() { world.drop_layer(material) }

  is_new_press = replace(edit @has_pressed, false)
  if toolbar.is_coring {
    work_corer(world, is_new_press, seconds)
  } else {
    coring.put_away()
    sprinkle(edit world, is_new_press, seconds)
  }
}

fn sprinkle(edit world: World, is_new_press: Bool, seconds: F32) {
  place = @camera.place_under(@pointer, world.level)
  if is_new_press {
    world.sprinkle(toolbar.material, place, handful)
  } else if @is_held and not toolbar.is_paused {
    count = (grains_per_second * seconds).ceil().to_int_clamped(0, handful)
    world.sprinkle(toolbar.material, place, count)
  }
}

// The first core comes from the middle of the view, and a press or a drag takes another.
fn work_corer(world: World, is_new_press: Bool, seconds: F32) {
  coring.lower_tube(seconds)
  if is_new_press or @is_held {
    coring.take_at(world.bed, @camera.place_under(@pointer, world.level))
  } else if coring.sample is none {
    coring.take_at(world.bed, @camera.middle(world.level))
  }
}

fn follow(event: PointerEvent) { @pointer = vec2(F32(event.x), F32(event.y)) }

fn press(event: PointerEvent) {
  follow(event)
  (@is_held, @has_pressed) = (true, true)
}

pub view Sea() {
  <canvas
    role="img"
    aria-label="A cutaway of the deep seabed, where sea cucumbers and worms stir layers of sediment"
    on.mount={@screen = element}
    on.pointerdown={press(event)}
    on.pointermove={follow(event)}
    on.pointerup={@is_held = false}
    on.pointercancel={@is_held = false}
  ></canvas>
  if @has_gpu == false {
    <p class="notice panel" role="alert">"This page needs a browser that has WebGPU."</p>
  }
}
