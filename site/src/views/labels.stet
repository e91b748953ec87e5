// Small labels that several screens share.
import ../rules/finds { Clay }
import ../rules/groups { Standing }

pub view ClayLabel(clay: Clay) {
  <span class="clay">
    <span class="swatch" style.background-color={clay.tint.color}></span>{clay.name}
  </span>
}

pub view StandingBadge(standing: Standing) {
  <span
    class="badge"
    class.success={standing == :certain}
    class.warning={standing == :probable}
    class.danger={standing == :impossible}
  >
    {standing.label}
  </span>
}
