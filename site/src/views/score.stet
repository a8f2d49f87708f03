// How near a district is to being won, and what's shown when it is.
import icons { Icon }
import page
import ../address
import ../city/lots { Lot }
import ./controls { lamp_controls_box }
import ./words

pub view Meter(percent: Int, patch_count: Size) {
  <div class="meter" role="status">
    <p class="lit"><strong>"{percent}%"</strong> " lit"</p>
    <p class="dark-count" class.none={patch_count == 0}>{words.patches_left(patch_count)}</p>
    <div class="bar"><div style.width="{percent}%"></div></div>
  </div>
}

// On a short screen, the win's message rises over the controls so as to stay in sight.
fn covers_turn_buttons() -> Bool {
  page.rect(".won") is some(message)
    and lamp_controls_box() is some(buttons)
    and message.overlaps(buttons)
}

// `next` is the district to suggest.
pub view Victory(name: Str, has_star: Bool, next: Lot?) {
  var is_new = true
  var was_pressed_while_new = false

  // Someone who's tapping a turn button takes a moment to see that they've won. A tap that begins
  // in that moment may end after it.
  fn ignore_stray_tap(event: PointerEvent) {
    is_early = replace(edit @was_pressed_while_new, false) or @is_new
    if is_early and event.click_count > 0 and covers_turn_buttons() { event.prevent_default() }
  }

  task grow_old {
    await sleep(1s)
    @is_new = false
  }

  <section
    class="won"
    on.pointerdown={@was_pressed_while_new = @is_new}
    on.click={ignore_stray_tap(event)}
  >
    <h2 role="status">"{name} is lit"</h2>
    if has_star {
      <p class="star" role="status">
        <Icon name={icons.star}/>"A star, for lighting it with no hint"
      </p>
    }
    <a class="button primary" href={address.of_map()}>"See it on the map"</a>
    if next is some(lot) {
      <a class="button" href={address.of_district(lot.number)}>"On to {lot.district.name}"</a>
    }
  </section>
}
