import browser
import ./bench { Bench }
import ./camera { Camera }
import ./paint/scene
import ./paint/sprites { Sprites }

fn paint(canvas: HTMLCanvasElement) {
  pen = canvas.get_context("2d") else return
  canvas.width = canvas.client_width
  canvas.height = canvas.client_height
  camera = Camera { width: F64(canvas.width), height: F64(canvas.height) }
  scene.draw(pen, camera, Sprites(), Bench(1))
}

view Page() {
  <main class="bench dark">
    <header><h1>"A Sheet of Packing Bubbles"</h1></header>
    <canvas role="img" aria-label="The sheet" on.mount={paint(element)}></canvas>
  </main>
}
