// The other threads that a bolt could be, for its result and for the shopping list.
import ../rules/warning { Warning }
import ../wording { first_six, warning_lead }
import ./names { Names }

pub view Warnings(warnings: [Warning]) {
  if warnings.is_empty() { return }

  <div class="alert warning">
    <p><strong>{warning_lead}</strong></p>
    <ul>
      for warning in warnings {
        <li>
          "If {warning.condition.label}: " <Names names={first_six(warning.threads)} word="or"/>
        </li>
      }
    </ul>
  </div>
}
