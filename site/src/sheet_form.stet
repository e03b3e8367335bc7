// Where a team that's back types in its words.
import calls
import drafts
import editing { Draft }
import widgets/dialog
import ../../share/announcement { Minutes }
import ../../share/course { Checkpoint, CheckpointNumber, Course }
import ../../share/detours { Detour }
import ../../share/reading { is_visible }
import ../../src/sheets
import ../../src/words { Answer, Sheet }
import ./checkpoint_options { CheckpointOptions }
import ./layout { Field }
import ./ruling_marks { VoidBadge }

data Line { key number: CheckpointNumber, word: Answer = "" }
data Typed { lines: List<Line>, last: CheckpointNumber? = none, minutes: Minutes? = none }

fn Typed.sheet(self) -> Sheet {
  answered = @lines.filter(line => is_visible(line.word))
  Sheet { words: Map.of(answered, line => (Int(line.number), line.word)), detour: @detour() }
}

fn Typed.detour(self) -> Detour? {
  number = try @last
  minutes = @minutes else fail calls.invalid(
    "Say roughly how many minutes your last checkpoint added.",
    field: "minutes",
  )
  Detour { number, minutes }
}

pub view SheetForm(event_id: Text, course: Course, void: List<CheckpointNumber>) {
  // allow(unchecked-edit): This starts blank, and a sheet never replaces a saved one.
  var draft = Draft.of(Typed { lines: course.checkpoints.map(it => Line { number: it.number }) })
  live filled = @draft.lines.count(line => is_visible(line.word.text()))
  live tally = "{@filled} of {course.checkpoints.size} checkpoints filled in"

  // Returns false if the captain thinks better of it.
  fn hand_in(typed: Typed) -> Bool {
    sheet = typed.sheet()
    warning = "You have {@tally}. You can't add or change a word afterward."
    is_sure = await dialog.confirm("Hand in your sheet?", detail: warning, accept: "Hand it in")
    if is_sure { await Server.sheets.hand_in(event_id, sheet) }
    is_sure
  }

  <form
    class="sheet-form"
    edits={edit @draft}
    key={event_id}
    on.submit={if await hand_in(form) { form.reset() }}
  >
    <p>
      "Welcome back! Type the word from each checkpoint that you reached, and leave the rest blank. Capitals, accents and spaces don't matter."
    </p>
    <drafts.Autosave name="sheet"/>
    <div class="tiles">
      for valley in course.valleys {
        <div class="card stack">
          <h3>{valley.name}</h3>
          in_valley = course.checkpoints_in(valley)
          for i, line in @draft.lines {
            checkpoint = in_valley.first_where(it => it.number == line.number.value()) else continue
            <WordField
              checkpoint={checkpoint}
              is_void={void.has(checkpoint.number)}
              word={edit @draft.lines[i].word}
            />
          }
        </div>
      }
    </div>
    <div class="card stack">
      <hgroup>
        <h3>"Did you go for one more?"</h3>
        <p>
          "Tell us about your last detour, and we'll work out whether it paid off. This is optional."
        </p>
      </hgroup>
      <div class="pair short-form">
        <label>
          "Last checkpoint"
          <select value={edit @draft.last}><CheckpointOptions course={course} void={void}/></select>
        </label>
        <Field label="Minutes that it added" inputmode="numeric" value={edit @draft.minutes}/>
      </div>
    </div>
    <div class="card row callout">
      <p><b>{@tally}</b>". A sheet can only be handed in once."</p>
      <button class="primary">"Hand in sheet"</button>
    </div>
  </form>
}

// A phone mustn't "correct" a word, or offer it to the next team that borrows it.
view WordField(checkpoint: Checkpoint, is_void: Bool, edit word: Draft<Answer>) {
  <div class="word-field">
    <span class="marker">"{checkpoint.number}"</span>
    <div>
      <label>
        <span>
          {checkpoint.name}
          if is_void { " "<VoidBadge/> }
        </span>
        <input
          value={edit @word}
          autocomplete="off"
          autocapitalize="none"
          autocorrect="off"
          spellcheck="false"
        />
      </label>
    </div>
  </div>
}
