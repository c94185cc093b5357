import ../rules/bolt { Order }
import ../wording { order_parts }

// The length stays on one line, since "1 1/2 in" broken at its space would read as 1 in.
pub view OrderName(order: Order) {
  (thread, length, head) = order_parts(order)

  "{thread} × "
  <span class="length" style.white-space="nowrap">{length}</span>
  ", {head}"
}
