// One valley of a course, and its checkpoints.
import icons { Icon }
import ../../share/course { Checkpoint, Valley }
import ../../src/courses { ShownCourse }
import ../../src/events { Overview }
import ../../src/words { Posted }
import ./course_forms { EditCheckpointDialog, EditValleyDialog, NewCheckpointDialog }
import ./posted_words { PostedWords }
import ./ruling_marks { VoidBadge }

pub view ValleyCard(overview: Overview, shown: ShownCourse, valley: Valley) {
  live event_id = overview.listing.id
  live checkpoints = shown.course.checkpoints_in(valley)
  var is_editing = false
  var is_adding = false

  <div class="card valley">
    <div class="row">
      <h3>{valley.name}</h3>
      if not @checkpoints.is_empty() and @checkpoints.all(it => shown.void.has(it.number)) {
        <span class="badge">"All void, no bonus"</span>
      } else if valley.bonus > 0 {
        <span class="badge primary">"+{valley.bonus} for the set"</span>
      }
      if overview.may_set_course {
        <EditButton name={valley.name} on.click={@is_editing = true}/>
      }
    </div>
    if @checkpoints.is_empty() { <p class="muted">"There are no checkpoints here yet."</p> }
    <ul class="list">
      for checkpoint in @checkpoints {
        <CheckpointRow
          overview={overview}
          checkpoint={checkpoint}
          is_void={shown.void.has(checkpoint.number)}
          words={shown.words.get(checkpoint.number)}
        />
      }
    </ul>
    if overview.may_set_course {
      <button
        class="ghost screen-only"
        aria-label="New checkpoint in {valley.name}"
        on.click={@is_adding = true}
      >
        <Icon name={icons.plus}/>"New checkpoint"
      </button>
    }
    if @is_editing {
      <EditValleyDialog event_id={@event_id} valley={valley} on.close={@is_editing = false}/>
    }
    if @is_adding {
      <NewCheckpointDialog event_id={@event_id} valley={valley} on.close={@is_adding = false}/>
    }
  </div>
}

view CheckpointRow(overview: Overview, checkpoint: Checkpoint, is_void: Bool, words: Posted?) {
  var is_editing = false

  <li>
    <span class="marker">"{checkpoint.number}"</span>
    <div class="place">
      {checkpoint.name}
      <small>{checkpoint.clue}</small>
      if words is some(posted) { <PostedWords posted={posted}/> }
    </div>
    if is_void {
      <VoidBadge/>
    } else {
      <b class="worth">"{checkpoint.points}"<span class="muted">" pts"</span></b>
    }
    if overview.may_edit and words is some(posted) {
      <EditButton name={checkpoint.name} on.click={@is_editing = true}/>
      if @is_editing {
        <EditCheckpointDialog
          event_id={overview.listing.id}
          checkpoint={checkpoint}
          posted={posted}
          is_fixed={not overview.may_set_course}
          on.close={@is_editing = false}
        />
      }
    }
  </li>
}

view EditButton(name: Str, ...button) {
  <button class="ghost icon small screen-only" aria-label="Edit {name}" ...>
    <Icon name={icons.pencil}/>
  </button>
}
