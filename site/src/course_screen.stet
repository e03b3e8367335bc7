// An event's first screen has its course, which an organizer can change there.
import icons { Icon }
import ../../share/decisions
import ../../share/scoring
import ../../src/courses
import ../../src/events
import ./course_forms { NewValleyDialog }
import ./event_header { EventHeader }
import ./layout { Shell }
import ./organizer_bar { OrganizerBar }
import ./valley_card { ValleyCard }
import ./wording

view CourseScreen(event_id: Text) at "/events/{event_id}" in Shell {
  live overview = await Server.events.overview(event_id)
  live shown = await Server.courses.show(event_id)
  live briefing = @overview.listing.details.briefing
  var is_adding = false

  <EventHeader overview={@overview}/>
  if @overview.may_edit { <OrganizerBar overview={@overview}/> }
  if @overview.role is :hiker
      and @overview.listing.own_team is none
      and @overview.listing.phase is not :closed {
    <div class="card row callout screen-only">
      <p>
        "Visit any checkpoints you like, in any order. Each has a word to prove that you were there."
      </p>
      <a class="button primary" href="/events/{event_id}/team">"Enter a team"</a>
    </div>
  }
  if not @briefing.is_blank() { <p class="briefing">{@briefing}</p> }
  <header>
    <hgroup>
      <h2>"The course"</h2>
      size = @shown.course.checkpoints.size.with_noun("checkpoint", "checkpoints")
      void = if @shown.void.is_empty() { "" } else { "{@shown.void.size} void, " }
      best = scoring.best_total(decisions.course_left(@shown.course, @shown.void))
      <p>"{size}, {void}worth {wording.points(best)} with every bonus"</p>
    </hgroup>
    if @overview.may_set_course {
      <button class="screen-only" on.click={@is_adding = true}>
        <Icon name={icons.plus}/>"New valley"
      </button>
    }
  </header>
  if @shown.course.valleys.is_empty() {
    <p class="empty">
      "A course is made of valleys, each with its checkpoints. There are none yet."
    </p>
  }
  <div class="tiles">
    for valley in @shown.course.valleys {
      <ValleyCard overview={@overview} shown={@shown} valley={valley}/>
    }
  </div>
  if @is_adding {
    <NewValleyDialog event_id={event_id} on.close={@is_adding = false}/>
  }
}
