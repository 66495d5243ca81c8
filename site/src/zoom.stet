// Whether a pinch has left some of the page out of view.
import browser

pub var is_zoomed_in = false

task watch_zoom {
  shown = window.visual_viewport else return
  loop {
    // The page's width is rounded to a whole pixel, and the part that's shown isn't.
    @is_zoomed_in = shown.width + 1.0 < F64(document.document_element.client_width)
    _ = await shown.next_resize()
  }
}
