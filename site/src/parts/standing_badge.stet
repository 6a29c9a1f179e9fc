import ../rules/pantry { Standing }
import ../words { standing_label }

pub view StandingBadge(standing: Standing) {
  <span class="badge" class.success={standing == :approved} class.danger={standing != :approved}>
    {standing_label(standing)}
  </span>
}
