// The other threads that a bolt could be, for its result and for the shopping list.
import ../rules/warning { Warning }
import ../wording { first_six, separator, warning_lead }

pub view Warnings(warnings: [Warning]) {
  if warnings.is_empty() { return }

  <div class="alert warning">
    <p><strong>{warning_lead}</strong></p>
    <ul>
      for warning in warnings {
        items = first_six(warning.threads)
        <li>
          "If {warning.condition.label}: "
          for position, item in items key position {
            {separator(position, items.size, "or")}
            <span>{item}</span>
          }
        </li>
      }
    </ul>
  </div>
}
