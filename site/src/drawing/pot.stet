// Drawings of a group as one pot.
import ../rules/groups { Group }
import ../rules/measures { percent }
import ../storehouse
import ./plan { Sherd, lay_out, rim_radius, wall_radius }

pub view PotSketch(group: Group) {
  live sherds = lay_out(group)

  <Tray group={group}>
    for id, sherd in @sherds key id { <SherdShape sherd={sherd}/> }
    <WheelMarks/>
  </Tray>
}

view Tray(group: Group, children: view()) {
  <svg
    class="pot"
    viewBox="-176 -176 352 352"
    role="img"
    aria-label="{group.pieces.size.with_noun("piece", "pieces")} with {percent(group.rim_total())} of a rim"
  >
    <circle class="lip" r={rim_radius - 1.0}/>
    <circle class="shoulder" r={wall_radius}/>
    children()
  </svg>
}

view SherdShape(sherd: Sherd, ...polygon) {
  clay = storehouse.register.clays.get(sherd.piece.clay) else return
  <polygon
    class="sherd shade-{sherd.piece.id % 3}"
    class.rim={sherd.piece.part is :rim(_)}
    points={sherd.outline.map(it => "{it.x.to_fixed(1)},{it.y.to_fixed(1)}").join(" ")}
    style.color={clay.tint.color}
    ...
  />
}

// The rings that a potter's fingers leave. They have the tray's color, so they only show on clay.
view WheelMarks() {
  for radius in [16, 30, 34, 52, 68, 83, 97, 109, 139, 143] {
    <circle class="wheel-mark" r={radius}/>
  }
}
