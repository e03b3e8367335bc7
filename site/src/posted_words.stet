// A checkpoint's word, with its second beside it.
import ../../src/words { Posted }

// Each is isolated, so that a mark that reverses text in one can't disturb the other.
pub view PostedWords(posted: Posted) {
  <bdi class="word">{posted.first}</bdi>
  if posted.second is some(second) {
    <span class="muted">" or "</span>
    <bdi class="word">{second}</bdi>
  }
}
