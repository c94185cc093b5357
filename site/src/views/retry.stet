// The advice to try again each nut that a burr may have stopped, for a result and for the list.
import ../rules/thread { Thread }
import ../wording { retry_text }

pub view RetryAdvice(nuts: [Thread]) {
  for nut in nuts { <p class="retry danger">{retry_text(nut)}</p> }
}
