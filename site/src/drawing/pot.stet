// Drawings of a group as one pot.
import ../rules/finds { Id }
import ../rules/groups { Group }
import ../rules/measures { percent }
import ../rules/parts { describe }
import ../storehouse
import ./plan { Sherd, lay_out, rim_radius, wall_radius }

pub view PotSketch(group: Group, singled_out: Id? = none) {
  live sherds = lay_out(group)

  <Tray group={group}>
    for id, sherd in @sherds key id {
      <SherdShape sherd={sherd} class.faded={singled_out is some(chosen) and chosen != id}/>
    }
    <WheelMarks/>
  </Tray>
}

// The sketch with a line for each join, and with the pieces numbered as they come in `order`.
pub view PotDiagram(group: Group, order: [Id], edit pointed_at: List<Id>) {
  live sherds = lay_out(group)
  live marker_size = min(8.5, 42.0 / F64(group.pieces.size).sqrt())

  <Tray group={group}>
    for id, sherd in @sherds key id {
      <SherdShape
        sherd={sherd}
        class.pointed-at={@pointed_at.has(id)}
        data-tip="{sherd.piece.number}: {describe(sherd.piece.part)}"
        on.pointerenter={@pointed_at = [id]}
        on.pointerleave={@pointed_at = []}
      />
    }
    <WheelMarks/>
    for join in group.joins {
      (from, to) = (@sherds[join.pair.first].center, @sherds[join.pair.second].center)
      <line class="join-halo" x1={from.x} y1={from.y} x2={to.x} y2={to.y}/>
      <line
        class="join"
        class.probable={join.certainty == :probable}
        x1={from.x}
        y1={from.y}
        x2={to.x}
        y2={to.y}
      />
    }
    for at, id in order key id {
      center = @sherds[id].center
      <g class="marker" class.pointed-at={@pointed_at.has(id)}>
        <circle cx={center.x} cy={center.y} r={@marker_size}/>
        <text x={center.x} y={center.y} font-size={@marker_size}>{at + 1}</text>
      </g>
    }
  </Tray>
}

pub view Legend() {
  <figcaption class="row muted">
    <span><span class="line"></span>"Physically joins"</span>
    <span><span class="line dashed"></span>"Probably belongs"</span>
    <span>"Shares of the rim are to scale. The rest is a sketch."</span>
  </figcaption>
}

view Tray(group: Group, children: view()) {
  <svg
    class="pot"
    viewBox="-176 -176 352 352"
    role="img"
    aria-label="{group.pieces.size.with_noun("piece", "pieces")} with {percent(group.rim_total())} of a rim"
  >
    <circle class="lip" r={rim_radius - 1.0}/>
    <circle class="shoulder" r={wall_radius}/>
    children()
  </svg>
}

view SherdShape(sherd: Sherd, ...polygon) {
  clay = storehouse.register.clays.get(sherd.piece.clay) else return
  <polygon
    class="sherd shade-{sherd.piece.id % 3}"
    class.rim={sherd.piece.part is :rim(_)}
    points={sherd.outline.map(it => "{it.x.to_fixed(1)},{it.y.to_fixed(1)}").join(" ")}
    style.color={clay.tint.color}
    ...
  />
}

// The rings that a potter's fingers leave. They have the tray's color, so they only show on clay.
view WheelMarks() {
  for radius in [16, 30, 34, 52, 68, 83, 97, 109, 139, 143] {
    <circle class="wheel-mark" r={radius}/>
  }
}
