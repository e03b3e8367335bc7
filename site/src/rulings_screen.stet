// An event's record of rulings, where an organizer makes and revokes them.
import fields
import icons { Icon }
import locale
import extra/data_table
import ../../src/courses
import ../../src/events
import ../../src/rulings { ListedRuling, ShownNote }
import ../../src/teams
import ./event_header { EventHeader }
import ./layout { Shell }
import ./ruling_forms { Kind, RevokeDialog, RulingDialog }
import ./ruling_marks { TeamRulings }
import ./team_name { TeamName }
import ./wording

view RulingsScreen(event_id: Text) at "/events/{event_id}/rulings" in Shell {
  live overview = await Server.events.overview(event_id)
  live record = await Server.rulings.list(event_id)
  var making: Kind? = none

  <EventHeader overview={@overview}/>
  if @overview.may_rule {
    <div class="row screen-only">
      for kind in Kind.all { <button on.click={@making = kind}>{kind.title}</button> }
    </div>
  }
  if @record is some(record) {
    if @overview.listing.phase is not :closed {
      <p class="alert">
        "Rulings can be made while the event is underway. Only organizers can see this record until it closes."
      </p>
    }
    <Record event_id={event_id} record={record} may_revoke={@overview.may_rule}/>
  } else {
    <InForce event_id={event_id}/>
    <div class="empty">
      <Icon name={icons.lock}/>
      <p>"The whole record, with the reasons, will be here when the event closes."</p>
    </div>
  }
  if @making is some(kind) {
    <RulingDialog event_id={event_id} kind={kind} on.close={@making = none}/>
  }
}

// What someone may know while the record is a secret from them.
view InForce(event_id: Text) {
  live shown = Server.courses.show(event_id)
  live mine = Server.teams.mine(event_id)

  if @shown is some(shown) and not shown.void.is_empty() {
    <p class="alert in-force">
      "Void checkpoints: {shown.void.sorted().map(it => "{it}").join(", ")}."
    </p>
  }
  if @mine?.team is some(team) { <TeamRulings rulings={team.rulings}/> }
}

data Row { number: Size, ruling: Text, team: Text, reason: Text, status: Text }

Row is fields.Fields

fn Row.new(listed: ListedRuling) -> Row {
  Row {
    number: listed.number,
    ruling: wording.ruling(listed.decision),
    team: listed.team?.text() else "",
    reason: listed.made.reason,
    status: if listed.revoked is none { "In force" } else { "Revoked" },
  }
}

view Record(event_id: Text, record: List<ListedRuling>, may_revoke: Bool) {
  live columns = [
    data_table.column("ruling", "Ruling", cell_class: "wrap", also_shows: ["number", "team"]),
    data_table.column("reason", "Reason", cell_class: "wrap"),
    data_table.column("status", "Status", cell_class: "wrap"),
  ]
  live rows = record.map(listed => Row(listed))
  live table = data_table.table(@rows, row => "{row.number}", @columns)
  var revoking: ListedRuling? = none

  <data_table.DataTable table={@table} label="Rulings" empty="No ruling has been made.">
    view cell(row, field) {
      listed = record.first_where(it => it.number == row.number) else return
      match field {
        "ruling" => <div class="two-lines ruling">
          <b class.revoked={listed.revoked is not none}>"{row.number}. {row.ruling}"</b>
          if listed.team is some(team) { <TeamName team={team}/> }
        </div>
        "reason" => <Note note={listed.made}/>
        else => {
          <div class="row">
            <span class="badge" class.success={listed.revoked is none}>{row.status}</span>
            if may_revoke and listed.revoked is none {
              <button
                class="screen-only"
                aria-label="Revoke ruling {row.number}"
                on.click={@revoking = listed}
              >
                "Revoke"
              </button>
            }
          </div>
          if listed.revoked is some(note) { <Note note={note}/> }
        }
      }
    }
  </data_table.DataTable>
  if @revoking is some(ruling) {
    <RevokeDialog event_id={event_id} ruling={ruling} on.close={@revoking = none}/>
  }
}

// Each text that someone typed is a box of its own, so that it can't reverse the time.
view Note(note: ShownNote) {
  <div class="two-lines note">
    <bdi>{note.reason}</bdi>
    <small><bdi>{note.author}</bdi></small>
    <small>{locale.date_time(note.at, time_style: :medium)}</small>
  </div>
}
