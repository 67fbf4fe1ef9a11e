// Where the picture is pinned to the screen while it's pressed. If it moved, the pointer would be
// left over another place in it, and would throw its bead there or cut another thread.
import page { Rect }

pub var picture = Rect { x: 0.0, y: 0.0, width: 0.0, height: 0.0 }
pub var page_height = 0.0

pub fn measure() {
  (@picture, @page_height) = (box_of("#stage"), box_of("#page").height)
}

fn box_of(selector: Str) -> Rect { page.rect(selector) else panic("the page isn't drawn") }
