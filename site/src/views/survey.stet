// The button that adds a suburb to the city.
import icons { Icon }
import random
import router
import ../address
import ../city/old_city
import ../city/suburbs
import ../saved

// Most tries succeed, so this is only a backstop.
const most_tries = 30

pub view SurveyButton() {
  var is_surveying = false
  var has_failed = false

  // Unlike an action, a task stops when the player leaves the map, so it can't pull them back.
  task survey {
    run while @is_surveying

    @has_failed = false
    index = saved.so_far.suburbs.size
    var rng = random.new(Random.below(1_000_000_000))
    for _ in 0..most_tries {
      // A try keeps the page busy for a moment, so let it draw first.
      await sleep(40ms)
      suburb = suburbs.survey(index, edit rng) else continue
      saved.add_suburb(index, suburb)
      router.push(address.of_district(old_city.drafts.size + index))
      @is_surveying = false
      return
    }

    (@is_surveying, @has_failed) = (false, true)
  }

  <button aria-busy={@is_surveying} on.click={@is_surveying = true}>
    <Icon name={icons.compass}/>
    if @is_surveying { "Surveying…" } else { "Survey a new suburb" }
  </button>
  if @has_failed {
    <p role="alert">"The surveyors found nowhere that could be lit. Try again."</p>
  }
}
