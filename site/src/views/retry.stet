// The advice to try again a nut that a burr may have stopped, for a result and for the list.
import ../rules/thread { Thread }
import ../wording { retry_text }

pub view RetryAdvice(nut: Thread) {
  <p class="retry danger">{retry_text(nut)}</p>
}
