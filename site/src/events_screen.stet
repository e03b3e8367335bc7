// The first screen lists the events.
import icons { Icon }
import locale
import ../../share/announcement { Phase }
import ../../src/account
import ../../src/events { Listing }
import ./event_forms { NewEventDialog }
import ./layout { Shell }
import ./team_name { TeamName }
import ./wording

view EventsScreen() at "/" in Shell {
  live me = await Server.account.me()
  live listings = await Server.events.list()
  var is_adding = false

  <header>
    <hgroup>
      <h1>"Events"</h1>
      <p>"Choose your checkpoints, collect their words, and be back in time."</p>
    </hgroup>
    if @me.role is :organizer {
      <button class="primary" on.click={@is_adding = true}>
        <Icon name={icons.plus}/>"New event"
      </button>
    }
  </header>
  if @listings.is_empty() {
    <p class="empty">"There are no events yet. Each will be listed here once it's announced."</p>
  }
  <EventGroup title="On the hill now" listings={@listings.filter(it => it.phase is :underway)}/>
  <EventGroup title="Coming up" listings={@listings.filter(it => it.phase is :entries | :draft)}/>
  <EventGroup
    title="Past events"
    listings={@listings.filter(it => it.phase is :closed).reversed()}
  />
  if @is_adding { <NewEventDialog on.close={@is_adding = false}/> }
}

view EventGroup(title: Str, listings: List<Listing>) {
  if not listings.is_empty() {
    <div class="stack">
      <h2>{title}</h2>
      <div class="tiles">
        for listing in listings { <EventCard listing={listing}/> }
      </div>
    </div>
  }
}

view EventCard(listing: Listing) {
  live day = listing.details.day

  <a class="card event-card" href="/events/{listing.id}" aria-label={listing.details.name}>
    <div class="day">
      <small>{locale.month_name(@day.month, short: true)}</small>
      <b>"{@day.day}"</b>
      <small>"{@day.year}"</small>
    </div>
    <div class="stack">
      <h3>{listing.details.name}</h3>
      <p class="muted">"{wording.minutes(listing.details.terms.time_limit)} on the clock"</p>
      <div class="row">
        <PhaseBadge phase={listing.phase}/>
        if listing.own_team is some(team) {
          <span class="status primary"><TeamName team={team}/></span>
        }
      </div>
    </div>
  </a>
}

pub view PhaseBadge(phase: Phase) {
  match phase {
    :draft => <span class="badge">"Draft"</span>
    :entries => <span class="badge success">"Taking entries"</span>
    :underway => <span class="badge warning">"Underway"</span>
    :closed => <span class="badge">"Closed"</span>
  }
}
