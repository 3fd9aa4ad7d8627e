// The canvas, and the loop that passes input to the world, steps it and draws it.
import browser
import gpu
import graphics
import shading { Vec2 }
import extra/gestures
import extra/zoomable/buttons { Buttons }
import ../camera
import ../draw/scene
import ../history
import ../nature { Nature }
import ../record { Kind }
import ../stream { Stream }
import ../world { World }
import ./animals
import ./coring
import ./heading
import ./label
import ./pointer
import ./stick_tool
import ./toolbar
import ./viewport

// A press lets go of a handful at once, and then a steady stream for as long as it's held.
const handful = 60

var stream = Stream()
var screen: HTMLCanvasElement? = none
var has_gpu: Bool? = none
var has_lost_gpu = false

// A browser may take its GPU away, as after a long sleep, and then have none for a while.
task find_gpu {
  loop {
    @has_gpu = await gpu.start()
    if @has_gpu == true {
      await gpu.lost()
      (@has_gpu, @has_lost_gpu) = (none, true)
    }

    await sleep(2s)
  }
}

// The world is kept on the CPU, so it only waits while there's no GPU, and loses nothing.
task play {
  var last_frame = await Window.next_frame()
  var world = history.world_today(1), nature = Nature()
  loop {
    now = await Window.next_frame()

    // A hidden tab gets no frames, so the gap is limited to the longest step.
    seconds = F32(min(now - last_frame, 100.0) / 1000.0)
    last_frame = now
    canvas = @screen else continue
    if @has_gpu != true { continue }

    obey(edit world, seconds)
    for _ in 0..toolbar.pace { world.step(seconds) }
    nature.take_its_course(edit world)
    viewport.fit_to(world)
    heading.report(world)
    animals.count_in(world)
    label.look_under_pointer(world)
    graphics.resize_to_display(canvas)
    scene.draw(canvas, world, viewport.camera.view(), toolbar.lens, coring.tube(world.bed))
  }
}

fn obey(edit world: World, seconds: F32) {
  world.supply_oxygen(toolbar.supply)
  for k, kind in Kind.all { world.switch_animals(kind, animals.switches[k]) }
  for material in toolbar.take_layers() { world.drop_layer(material) }
  orders = pointer.take_orders()
  stick_tool.work_stick(edit world, orders.stick_path)

  if toolbar.tool != :corer { coring.put_away() }
  viewport.allow_overhang(coring.overhang)
  match toolbar.tool {
    :sprinkler => sprinkle(edit world, orders.tap, seconds)
    :corer => work_corer(world, orders.tap, seconds)
    :stick => {}
  }
}

fn sprinkle(edit world: World, tap: Vec2?, seconds: F32) {
  if tap is some(pixel) {
    world.sprinkle(toolbar.material, viewport.camera.place_under(pixel), handful)
  }

  if pointer.is_using_tool and not toolbar.is_paused and pointer.pixel is some(pixel) {
    world.sprinkle(toolbar.material, viewport.camera.place_under(pixel), @stream.pour(seconds))
  }
}

// The first core comes from the middle of the view, and a press or a drag takes another.
fn work_corer(world: World, tap: Vec2?, seconds: F32) {
  coring.lower_tube(seconds)
  var aim = tap
  if pointer.is_using_tool { aim = pointer.pixel }
  if aim is none and coring.sample is none { aim = viewport.camera.window / 2 }
  if aim is some(pixel) {
    coring.take_at(world.bed, viewport.camera.place_under(pixel))
  }

  coring.seek_mixups(world.bed)
}

pub view Sea() {
  <canvas
    role="img"
    aria-label="A cutaway of the deep seabed, where sea cucumbers and worms stir layers of sediment"
    on.mount={@screen = element}
    on.pointerdown={pointer.begin(event)}
    on.pointermove={pointer.move(event)}
    on.pointerup={pointer.release(event)}
    on.pointercancel={pointer.cancel(event)}
    on.pointerleave={pointer.leave()}
    on.wheel.prevent={viewport.move_view(gestures.wheel(event))}
    on.contextmenu.prevent={}
  ></canvas>
  <div class="zoom">
    <Buttons
      can_zoom_in={viewport.camera.zoom < camera.closest_zoom}
      can_zoom_out={viewport.camera.has_moved()}
      on.zoom={viewport.zoom_by(value)}
    />
  </div>
  if @has_gpu == false {
    <p class="notice panel" role="alert">
      if @has_lost_gpu {
        "The browser has paused its graphics. The sea will carry on when they're back."
      } else {
        "This page needs a browser that has WebGPU."
      }
    </p>
  }
}
