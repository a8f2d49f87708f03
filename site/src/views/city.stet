// The first screen: the map of the city, from which a district is chosen.
import browser
import icons { Icon }
import ../address
import ../city/lots { Lot }
import ../paint/city_map
import ../rules/geometry
import ../shapes/townscape
import ./searchlights { Searchlights }
import ./sharp_canvas { SharpCanvas }
import ./survey { SurveyButton }

pub view City(all: [Lot]) {
  lit_count = all.count(lot => lot.is_lit())
  star_count = all.count(lot => lot.has_star())

  <title>"Wedges of Light"</title>
  <main class="city dark">
    <header>
      <h1>"Wedges " <i>"of"</i> " Light"</h1>
      <p class="story">
        if lit_count == all.size {
          "Every street is lit, and the whole city is awake. Thank you, lamplighter."
        } else {
          "The power is coming back, but each district gets only a few narrow lamps. "
          "Hang them on its poles, and swivel them until no corner stays dark."
        }
      </p>
      <p class="tally" role="status">
        <strong>"{lit_count}"</strong> " of {all.size} districts lit"
      </p>
      <p class="stars" role="status">
        <Icon name={icons.star}/>{star_count.with_noun("star", "stars")}
      </p>
      if lots.easiest_waiting(all) is some(next) {
        <a class="button primary" href={address.of_district(next.number)}>
          "Light {next.district.name}"
        </a>
      }
      if lots.can_survey(all) { <SurveyButton/> }
    </header>
    <Map all={all}/>
  </main>
}

view Map(all: [Lot]) {
  var pixels = 0

  task paint {
    run while @pixels > 0
    restart on all, @pixels

    await next_draw()
    city_map.draw(document.element("canvas#map").get_context("2d") else return, all)
  }

  height = townscape.height(lots.extent(all))

  <nav aria-label="Districts">
    <SharpCanvas
      id="map"
      aria-label="The city at night"
      pixels={edit @pixels}
      shape={height / townscape.width}
    />
    for lot in all {
      middle = townscape.middle_of(lot.number)
      <div
        class="lot"
        style.left="{middle.x / townscape.width * 100.0}%"
        style.top="{middle.y / height * 100.0}%"
        style.width="{F64(geometry.side) / townscape.width * 100.0}%"
        style.rotate="{townscape.tilt_of(lot.number)}deg"
      >
        <Signpost lot={lot}/>
      </div>
    }
  </nav>
}

view Signpost(lot: Lot) {
  name = lot.district.name
  lamps = lot.district.plan.lamps.size.with_noun("lamp", "lamps")

  match lot.supply {
    :cut_off => <p class="cut-off">
      <span>{name} <small class="sr-only">", no power yet"</small></span>
    </p>
    :waiting => {
      <a class="waiting" href={address.of_district(lot.number)} aria-label="{name}, {lamps}">
        <Searchlights plan={lot.district.plan}/>
        <span>{name} <small>{lamps}</small></span>
      </a>
    }
    :lit(_) => {
      star = if lot.has_star() { ", with a star" } else { "" }
      <a class="lit" href={address.of_district(lot.number)} aria-label="{name}, lit{star}">
        if lot.has_star() { <i class="star"><Icon name={icons.star}/></i> }
        <span>{name}</span>
      </a>
    }
  }
}
