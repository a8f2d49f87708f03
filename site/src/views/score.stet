// How near a district is to being won, and what's shown when it is.
import icons { Icon }
import ../city/lots { Lot }
import ./words

pub view Meter(percent: Int, patch_count: Size) {
  <div class="meter" role="status">
    <p class="lit"><strong>"{percent}%"</strong> " lit"</p>
    <p class="dark-count" class.none={patch_count == 0}>{words.patches_left(patch_count)}</p>
    <div class="bar"><div style.width="{percent}%"></div></div>
  </div>
}

// `next` is the district to suggest.
pub view Victory(name: Str, has_star: Bool, next: Lot?) {
  <section class="won">
    <h2 role="status">"{name} is lit"</h2>
    if has_star {
      <p class="star" role="status">
        <Icon name={icons.star}/>"A star, for lighting it with no hint"
      </p>
    }
    <a class="button primary" href="?">"See it on the map"</a>
    if next is some(lot) {
      <a class="button" href="?district={lot.number + 1}">"On to {lot.district.name}"</a>
    }
  </section>
}
