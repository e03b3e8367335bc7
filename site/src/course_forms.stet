// The forms that add, edit and remove valleys and checkpoints.
import calls
import editing { Draft }
import ../../share/course { Checkpoint, Valley }
import ../../src/courses { CheckpointForm, ValleyForm }
import ../../src/words { Posted }
import ./layout { Field, FormButtons, FormDialog }

pub view NewValleyDialog(event_id: Text, on.close) {
  var draft = Draft<ValleyForm>.blank()

  <FormDialog title="A new valley" on.close={on.close()}>
    <form
      edits={edit @draft}
      key={event_id}
      on.submit={
        _ = await Server.courses.add_valley(event_id, form)
        on.close()
      }
    >
      <ValleyFields valley={edit @draft}/>
      <FormButtons submit="Add valley" on.cancel={on.close()}/>
    </form>
  </FormDialog>
}

pub view EditValleyDialog(event_id: Text, valley: Valley, on.close) {
  live decision = calls.deciding_on(valley)
  var draft = Draft.of(ValleyForm { name: valley.name, bonus: valley.bonus })

  <FormDialog title="Edit this valley" on.close={on.close()}>
    <form
      edits={edit @draft}
      key={valley.id}
      on.submit={
        await Server.courses.update_valley(event_id, valley.id, form)
        on.close()
      }
    >
      <ValleyFields valley={edit @draft}/>
      <FormButtons submit="Save" on.cancel={on.close()}>
        <button
          type="button"
          class="ghost danger"
          on.click={await Server.courses.remove_valley(event_id, @decision.seen)}
        >
          "Remove valley"
        </button>
      </FormButtons>
    </form>
  </FormDialog>
}

view ValleyFields(edit valley: Draft<ValleyForm>) {
  <Field label="Name" value={edit @valley.name} required/>
  <Field label="Bonus for the whole set" inputmode="numeric" value={edit @valley.bonus} required/>
}

pub view NewCheckpointDialog(event_id: Text, valley: Valley, on.close) {
  var draft = Draft<CheckpointForm>.blank()

  <FormDialog title="A new checkpoint in {valley.name}" on.close={on.close()}>
    // A team may use this device later, so a word that's being typed isn't kept on it.
    <form
      data-never-store=""
      edits={edit @draft}
      key={valley.id}
      on.submit={
        await Server.courses.add_checkpoint(event_id, valley.id, form)
        on.close()
      }
    >
      <CheckpointFields checkpoint={edit @draft}/>
      <FormButtons submit="Add checkpoint" on.cancel={on.close()}/>
    </form>
  </FormDialog>
}

// Once the course `is_fixed`, only the words can be changed.
pub view EditCheckpointDialog(
  event_id: Text,
  checkpoint: Checkpoint,
  posted: Posted,
  is_fixed: Bool,
  on.close,
) {
  live decision = calls.deciding_on(checkpoint)
  var draft = Draft.of(CheckpointForm {
    name: checkpoint.name,
    clue: checkpoint.clue,
    points: checkpoint.points,
    word: posted.first,
    second_word: posted.second else "",
  })

  <FormDialog title="Checkpoint {checkpoint.number}" on.close={on.close()}>
    <form
      data-never-store=""
      edits={edit @draft}
      key={checkpoint.number}
      on.submit={
        await Server.courses.update_checkpoint(event_id, checkpoint.number, form)
        on.close()
      }
    >
      <CheckpointFields checkpoint={edit @draft} is_fixed={is_fixed}/>
      if is_fixed {
        <p class="muted">"If you change either word, every sheet is checked again."</p>
      }
      <FormButtons submit="Save" on.cancel={on.close()}>
        <button
          hidden={is_fixed}
          type="button"
          class="ghost danger"
          on.click={await Server.courses.remove_checkpoint(event_id, @decision.seen)}
        >
          "Remove checkpoint"
        </button>
      </FormButtons>
    </form>
  </FormDialog>
}

view CheckpointFields(edit checkpoint: Draft<CheckpointForm>, is_fixed: Bool = false) {
  <Field label="Name" value={edit @checkpoint.name} disabled={is_fixed} required/>
  <Field
    label="Where to look"
    placeholder="A grid reference, or a clue"
    value={edit @checkpoint.clue}
    disabled={is_fixed}
  />
  <Field
    label="Points"
    inputmode="numeric"
    value={edit @checkpoint.points}
    disabled={is_fixed}
    required
  />
  <div class="pair">
    <Field label="Word on the sign" autocomplete="off" value={edit @checkpoint.word} required/>
    <Field
      label="Second word"
      placeholder="If there's a spare sign"
      autocomplete="off"
      value={edit @checkpoint.second_word}
    />
  </div>
}
