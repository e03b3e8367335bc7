// The marshals' screen, where teams are sent off and checked in.
import fields
import extra/data_table
import ../../share/announcement { Terms }
import ../../share/entrant { Times }
import ../../share/scoring
import ../../src/desk { ListedTeam, Timing }
import ../../src/events { Listing }
import ./desk_buttons { DeskButtons }
import ./event_header { EventHeader }
import ./labels { Labeled }
import ./layout { Shell }
import ./team_name { TeamName }
import ./team_table { TeamTable }
import ./ticking
import ./wording

table Status | label: Str      | tone: Literal {
  waiting    | "Waiting"       | ""
  out        | "On the hill"   | "warning"
  overdue    | "Overdue"       | "danger"
  back       | "Back"          | "hue-1"
  late_sheet | "Sheet overdue" | "danger"
  finished   | "Sheet in"      | "success"
}

fn status_of(team: ListedTeam, terms: Terms, now: Moment) -> Status {
  if team.has_sheet { return :finished }
  if team.sheet_due_at is some(due_at) {
    return if now > due_at { :late_sheet } else { :back }
  }

  back_by = team.timing.times.back_by(terms) else return :waiting
  if now > back_by { :overdue } else { :out }
}

view DeskScreen(event_id: Text) at "/events/{event_id}/desk" in Shell {
  live overview = await Server.events.overview(event_id)
  live teams = await Server.desk.list(event_id)
  live terms = @overview.listing.details.terms
  live rows = @teams.map(team => Row(team, status_of(team, @terms, ticking.now)))

  <EventHeader overview={@overview}/>
  if not @overview.listing.phase.has_started() {
    <p class="alert">"You can send teams off once the organizer has started the event."</p>
  }
  <dl class="stats">
    for status in Status.all {
      <div><dt>{status.label}</dt><dd>"{@rows.count(row => row.status == status)}"</dd></div>
    }
  </dl>
  <DeskTable listing={@overview.listing} rows={@rows}/>
}

// `sheet_due_at` is none unless the team is back, and still owes its sheet.
data Row { timing: Timing, status: Status, sheet_due_at: Moment? }

Row is fields.Fields

fn Row.new(team: ListedTeam, status: Status) -> Row {
  sheet_due_at = if team.has_sheet { none } else { team.sheet_due_at }
  Row { timing: team.timing, status, sheet_due_at }
}

// The teams are in the order of their numbers, so that no row moves from under a marshal's finger.
view DeskTable(listing: Listing, rows: List<Row>) {
  live columns = [
    data_table.column("status", "Status", cell_class: "card-top"),
    data_table.column("timing.times.left_at", "Left"),
    data_table.column("timing.times.returned_at", "Returned"),
    data_table.column("clock", "Clock", has_data: false),
    data_table.column("record", "Record", has_data: false),
  ]

  <TeamTable
    rows={rows}
    id_of={row => row.timing.team_id}
    team_of={row => row.timing.label()}
    also_searched={row => [row.timing.entry.members, row.status.label]}
    columns={@columns}
    label="Teams"
    empty="No team has entered yet."
    class="teams"
  >
    view cell(row, field) {
      Row { timing, status, sheet_due_at } = row
      match field {
        "team" => <div class="two-lines">
          <b><TeamName team={timing.label()}/></b><small>{timing.entry.members}</small>
        </div>
        "status" => <span class="badge {status.tone}">{status.label}</span>
        "timing.times.left_at" => "{wording.time_of_day(timing.times.left_at)}"
        "timing.times.returned_at" => "{wording.time_of_day(timing.times.returned_at)}"
        "clock" => <div class="two-lines clock">
          <span>{clock_text(timing.times, listing.details.terms, ticking.now)}</span>
          if sheet_due_at is some(due_at) {
            <span class="muted">"Sheet due {wording.time_of_day(due_at)}"</span>
          }
        </div>
        else => {
          if listing.phase is :underway {
            <DeskButtons
              event_id={listing.id}
              timing={timing}
              owes_sheet={sheet_due_at is not none}
            />
          }
        }
      }
    }
  </TeamTable>
}

fn clock_text(times: Times, terms: Terms, now: Moment) -> Text {
  back_by = times.back_by(terms) else return "—"
  time_out = times.time_out() else return wording.countdown(back_by - now)
  "{wording.stopwatch(time_out)}, {wording.lateness(scoring.minutes_late(terms, time_out))}"
}
