// Pins the picture to the screen while it's pressed. If it moved, the pointer would be left over
// another place in it, and would throw its bead there or cut another thread.
import page { Rect }

var pointers: List<Int> = []
pub live is_pinned = not @pointers.is_empty()

// These are measured as the first pointer lands.
pub var picture = Rect { x: 0.0, y: 0.0, width: 0.0, height: 0.0 }
pub var page_height = 0.0

pub fn press(id: Int) {
  if not @is_pinned {
    (@picture, @page_height) = (box_of("#stage"), box_of("#page").height)
  }

  @pointers.push(id)
}

fn box_of(selector: Str) -> Rect { page.rect(selector) else panic("the page isn't drawn") }

pub fn lift(id: Int) { @pointers.retain(other => other != id) }

// A button that's let go in another window is never reported.
task unpin_on_leaving {
  loop {
    await Window.wait_for(["blur"])
    @pointers.clear()
  }
}
