// The top of each of an event's screens.
import icons { Icon }
import locale
import router
import ../../src/events { Overview }
import ./events_screen { PhaseBadge }
import ./ridge { Ridge }
import ./wording

pub view EventHeader(overview: Overview) {
  live details = overview.listing.details

  <title>{@details.name}</title>
  <div class="banner">
    <Ridge/>
    <div class="row"><h1>{@details.name}</h1><PhaseBadge phase={overview.listing.phase}/></div>
    <ul class="facts">
      <li><Icon name={icons.calendar}/>{locale.date(@details.day, :full)}</li>
      <li><Icon name={icons.timer}/>"{wording.minutes(@details.terms.time_limit)} limit"</li>
      <li>
        <Icon name={icons.hourglass}/>"{wording.points(@details.terms.penalty)} off per late minute"
      </li>
      <li>
        <Icon name={icons.clipboard_check}/>
        "{wording.minutes(@details.terms.hand_in_time)} to hand in"
      </li>
    </ul>
  </div>
  <EventLinks overview={overview}/>
}

view EventLinks(overview: Overview) {
  live id = overview.listing.id
  live section = router.segments().get(2) else "course"

  <nav class="screen-only" aria-label="This event">
    <a href="/events/{@id}" aria-current={if @section == "course" { "page" }}>
      "Course"
    </a>
    if overview.role is :hiker {
      <a href="/events/{@id}/team" aria-current={if @section == "team" { "page" }}>
        "My team"
      </a>
    } else {
      <a href="/events/{@id}/desk" aria-current={if @section == "desk" { "page" }}>
        "Marshal's desk"
      </a>
    }
    <a href="/events/{@id}/results" aria-current={if @section == "results" { "page" }}>
      "Results"
    </a>
    <a href="/events/{@id}/rulings" aria-current={if @section == "rulings" { "page" }}>
      "Rulings"
    </a>
  </nav>
}
