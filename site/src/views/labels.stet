// Small labels that several screens share.
import ../rules/finds { Clay, Findspot }
import ../rules/groups { Group, Standing }
import ../rules/joins { Pair }
import ../storehouse

pub view ClayLabel(clay: Clay) {
  <span class="clay">
    <span class="swatch" style.background-color={clay.tint.color}></span>{clay.name}
  </span>
}

pub view StandingBadge(standing: Standing) {
  <span
    class="badge"
    class.success={standing == :certain}
    class.warning={standing == :probable}
    class.danger={standing == :impossible}
  >
    {standing.label}
  </span>
}

pub view GroupClays(group: Group) {
  for id in Set.of(group.pieces.map(it => it.clay)) {
    <ClayLabel clay={storehouse.register.clays[id]}/>
  }
}

// A vessel has one at most. An impossible group shows all that are recorded on its pieces.
pub view GroupForms(group: Group) {
  for id in group.forms() { <b class="form">{storehouse.register.forms[id].name}</b> }
}

pub fn findspot_text(findspot: Findspot) -> Text {
  layer = storehouse.register.layers[findspot.layer].title()
  if findspot.square.is_empty() { layer } else { "{layer}, square {findspot.square}" }
}

pub fn pair_text(pair: Pair) -> Text {
  fragments = storehouse.register.fragments
  "{fragments[pair.first].number} and {fragments[pair.second].number}"
}
