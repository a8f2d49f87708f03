// A canvas that has a pixel for each of the screen's.
import browser

// `pixels` is its width, which is 0 until it's been measured, and `shape` is its height over that.
pub view SharpCanvas(edit pixels: Int, shape: F64 = 1.0, ...canvas) {
  fn measure(canvas: HTMLCanvasElement) {
    ResizeObserver(_ => {
      @pixels = (F64(canvas.client_width) * window.device_pixel_ratio).round().to_int_clamped()
    }).observe(canvas)
  }

  <canvas
    role="img"
    width={@pixels}
    height={(F64(@pixels) * shape).round().to_int_clamped()}
    style.display="block"
    style.width="100%"
    style.aspect-ratio="{1.0 / shape}"
    on.mount={measure(element)}
    ...
  ></canvas>
}
