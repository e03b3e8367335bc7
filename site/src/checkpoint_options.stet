// The choices in a select that picks one of a course's checkpoints.
import ../../share/course { CheckpointNumber, Course }

pub view CheckpointOptions(course: Course, void: List<CheckpointNumber>) {
  <option value="">"Not chosen"</option>
  for checkpoint in course.checkpoints {
    mark = if void.has(checkpoint.number) { " (void)" } else { "" }
    <option value={checkpoint.number}>"{checkpoint.number}.{mark} {checkpoint.name}"</option>
  }
}
