// The canvas on which a district is drawn. Its children are laid over it.
import browser
import page
import ../paint/board { Overlay, Scene }
import ../play/frame { Frame }
import ../play/grip { Pointer, finger_reach, mouse_reach }
import ../rules/plan { Plan }
import ../shapes/vector { Vector }
import ./sharp_canvas { SharpCanvas }

pub view Stage(plan: Plan, scene: Scene, frame: Frame, children: view(), ...div) {
  var pixels = 0
  var overlay: Overlay? = none

  task paint {
    run while @pixels > 0
    restart on scene, frame, @pixels

    await next_draw()
    pen = document.element("canvas#board").get_context("2d") else return
    if @overlay?.pixels != @pixels or @overlay?.frame != frame {
      @overlay = Overlay.of(plan, @pixels, frame)
    }

    board.draw(pen, @overlay else return, plan, scene)
  }

  <div class="stage" id="stage" ...>
    <SharpCanvas id="board" aria-label="The district from above" pixels={edit @pixels}/>
    children()
  </div>
}

// Places its children's middle at a point of the district.
pub view Pinned(at: Vector, frame: Frame, children: view()) {
  share = frame.share_of(at)

  <div class="pinned" style.left="{share.x * 100.0}%" style.top="{share.y * 100.0}%">
    children()
  </div>
}

// Where an event's pointer is in the district, whichever element heard it.
pub fn pointer_of(event: PointerEvent, frame: Frame) -> Pointer {
  box = page.rect("#stage") else panic("the stage is on the page")
  pixels = Vector { x: event.client_x - box.x, y: event.client_y - box.y }
  at = frame.spot_at(pixels / max(box.width, 1.0))
  Pointer { id: event.id, at, reach: if event.touch { finger_reach } else { mouse_reach }, frame }
}
