// When its graphics are reset, a browser loses its canvases, and gives them back blank.
import browser

// This goes up whenever one comes back. Whatever draws a picture has to draw it afresh then.
pub var resets = 0

task watch_page {
  document.on_contextrestored(_ => @resets += 1, capture: true)
}

// A canvas that's kept off the page has to be watched by itself.
pub fn watch(canvas: HTMLCanvasElement) { canvas.on_contextrestored(_ => @resets += 1) }
