// The other threads that a bolt could be, for its result and for the shopping list.
import ../rules/evidence { Cautions }
import ../wording { conditions, first_six, separator, warning_lead }

pub view Warnings(cautions: Cautions) {
  live warned = conditions(cautions)

  if @warned.is_empty() { return }

  <div class="alert warning">
    <p><strong>{warning_lead}</strong></p>
    <ul>
      for (condition, threads) in @warned key condition {
        items = first_six(threads)
        <li>
          "If {condition}: "
          for position, item in items key position {
            {separator(position, items.size, "or")}
            <span>{item}</span>
          }
        </li>
      }
    </ul>
  </div>
}
