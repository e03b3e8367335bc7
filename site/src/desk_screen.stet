// The marshals' screen, where teams are sent off and checked in.
import fields
import extra/data_table
import ../../share/announcement { Terms }
import ../../share/entrant { Label, Times }
import ../../share/scoring
import ../../src/desk { ListedTeam, Timing }
import ../../src/events { Listing }
import ./desk_buttons { DeskButtons }
import ./event_header { EventHeader }
import ./labels { Labeled }
import ./layout { Shell }
import ./team_name { TeamName }
import ./team_search
import ./ticking
import ./wording

table Status | label: Str      | tone: Literal {
  waiting    | "Waiting"       | ""
  out        | "On the hill"   | "warning"
  overdue    | "Overdue"       | "danger"
  back       | "Back"          | "hue-1"
  late_sheet | "Sheet overdue" | "danger"
  finished   | "Sheet in"      | "success"
}

fn status_of(team: ListedTeam, terms: Terms, now: Moment) -> Status {
  if team.has_sheet { return :finished }
  if team.sheet_due_at is some(due_at) {
    return if now > due_at { :late_sheet } else { :back }
  }

  back_by = team.timing.times.due_at(terms) else return :waiting
  if now > back_by { :overdue } else { :out }
}

view DeskScreen(event_id: Text) at "/events/{event_id}/desk" in Shell {
  live overview = await Server.events.overview(event_id)
  live teams = await Server.desk.list(event_id)
  live terms = @overview.listing.details.terms
  live rows = @teams.map(team => Row(team, status_of(team, @terms, ticking.now)))

  <EventHeader overview={@overview}/>
  if not @overview.listing.phase.has_started() {
    <p class="alert">"You can send teams off once the organizer has started the event."</p>
  }
  <dl class="stats">
    for status in Status.all {
      <div><dt>{status.label}</dt><dd>"{@rows.count(row => row.status == status)}"</dd></div>
    }
  </dl>
  <DeskTable listing={@overview.listing} timings={@teams.map(team => team.timing)} rows={@rows}/>
}

data Row {
  id: Text,
  team: Label,
  members: Text,
  status: Status,
  times: Times,
  sheet_due_at: Moment?,
  found_by: Text = "",
}

Row is fields.Fields

fn Row.new(team: ListedTeam, status: Status) -> Row {
  Timing { team_id, entry, times, .. } = team.timing
  sheet_due_at = if team.has_sheet { none } else { team.sheet_due_at }
  Row {
    id: team_id,
    team: team.timing.label(),
    members: entry.members,
    status,
    times,
    sheet_due_at,
  }
}

// The teams are in the order of their numbers, so that no row moves from under a marshal's finger.
view DeskTable(listing: Listing, timings: List<Timing>, rows: List<Row>) {
  live columns = [
    data_table.column("team.name", "Team", cell_class: "wrap", also_shows: ["found_by"]),
    data_table.column("status", "Status", cell_class: "card-top"),
    data_table.column("times.left_at", "Left"),
    data_table.column("times.returned_at", "Returned"),
    data_table.column("clock", "Clock", has_data: false),
    data_table.column("record", "Record", has_data: false),
  ]
  var query = data_table.Query {}
  live found = rows
    .filter(row => {
      team_search.finds(@query.search, row.team.number, [
        row.team.name,
        row.members,
        row.status.label,
      ])
    })
    .map(row => Row { ..row, found_by: @query.search })
  live table = data_table.table(@found, row => row.id, @columns, @query, on.query: @query = value)

  <data_table.DataTable table={@table} label="Teams" class="teams" empty="No team has entered yet.">
    view cell(row, field) {
      match field {
        "team.name" => <div class="two-lines">
          <b><TeamName team={row.team}/></b><small>{row.members}</small>
        </div>
        "status" => <span class="badge {row.status.tone}">{row.status.label}</span>
        "times.left_at" => "{wording.time_of_day(row.times.left_at)}"
        "times.returned_at" => "{wording.time_of_day(row.times.returned_at)}"
        "clock" => <div class="two-lines clock">
          <span>{clock_text(row.times, listing.details.terms, ticking.now)}</span>
          if row.sheet_due_at is some(due_at) {
            <span class="muted">"Sheet due {wording.time_of_day(due_at)}"</span>
          }
        </div>
        else => {
          if listing.phase is :underway
              and timings.first_where(it => it.team_id == row.id) is some(timing) {
            <DeskButtons
              event_id={listing.id}
              timing={timing}
              owes_sheet={row.sheet_due_at is not none}
            />
          }
        }
      }
    }
  </data_table.DataTable>
}

fn clock_text(times: Times, terms: Terms, now: Moment) -> Text {
  due_at = times.due_at(terms) else return "—"
  time_out = times.time_out() else return wording.countdown(due_at - now)
  "{wording.stopwatch(time_out)}, {wording.lateness(scoring.minutes_late(terms, time_out))}"
}
