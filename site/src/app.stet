// The page: it steps the world as time passes, and draws it on each frame.
import browser
import gpu
import graphics
import ./camera { Camera }
import ./draw/scene
import ./history

var screen: HTMLCanvasElement? = none
var has_gpu: Bool? = none

// A browser may take its GPU away, as after a long sleep, and then have none for a while.
task find_gpu {
  loop {
    @has_gpu = await gpu.start()
    if @has_gpu == true {
      await gpu.lost()
      @has_gpu = none
    }

    await sleep(2s)
  }
}

// The world is kept on the CPU, so it only waits while there's no GPU, and loses nothing.
task play {
  var world = history.world_today(1), camera = Camera()
  var last_frame = await Window.next_frame()
  loop {
    now = await Window.next_frame()

    // A hidden tab gets no frames, so the gap is limited.
    seconds = F32(min(now - last_frame, 100.0) / 1000.0)
    last_frame = now
    canvas = @screen else continue
    if @has_gpu != true { continue }

    world.step(seconds)
    (width, height) = Window.size()
    camera.resize(F32(width), F32(height))
    graphics.resize_to_display(canvas)
    scene.draw(canvas, world, camera.view(world.level))
  }
}

view Page() {
  <main>
    <canvas
      role="img"
      aria-label="A cutaway of the deep seabed"
      on.mount={@screen = element}
    ></canvas>
    if @has_gpu == false {
      <p role="alert">"This page needs a browser that has WebGPU."</p>
    }
  </main>
}
