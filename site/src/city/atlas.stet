// The districts that come with the page.
import ../rules/district { District }
import ./old_city

// This is worked out as the page is built, and the build stops if any draft fails its check.
pub const districts: List<District> = old_city.drafts.map(draft => {
  draft.checked() else panic("{draft.name} has no full lighting")
})
