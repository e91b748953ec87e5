// One vessel, which is found by the id of any of its pieces, so its address lasts as it grows.
import extra/zoomable { Zoomable }
import ../app { Frame, Missing }
import ../drawing/pot { Legend, PotDiagram }
import ../rules/fetching { fetch_list }
import ../rules/finds { Id }
import ../rules/groups { Group }
import ../rules/measures { percent }
import ../storehouse
import ../views/walk { FetchList }
import ../views/labels { GroupClays, StandingBadge }

view Vessel(id: Id) at "/vessels/{id}" in Frame {
  live found = storehouse.groups.first_where(it => it.has(id))

  if @found is some(group) { <Workbench group={group}/> } else { <Missing what="vessel"/> }
}

view Workbench(group: Group) {
  var pointed_at: Id? = none
  live picks = fetch_list(group.pieces, storehouse.register.boxes)

  <title>"{group.title()} · Pottery Fragment Register"</title>
  <header>
    <hgroup>
      <h1>{group.title()}</h1>
      <p class="row"><StandingBadge standing={group.standing()}/><GroupClays group={group}/></p>
    </hgroup>
  </header>
  <Measures group={group}/>
  <div class="beside-drawing">
    <figure>
      <Zoomable label="Drawing of {group.title()}">
        <PotDiagram
          group={group}
          order={@picks.map(it => it.piece.id)}
          pointed_at={edit @pointed_at}
        />
      </Zoomable>
      <Legend/>
    </figure>
    <div class="stack">
      <FetchList picks={@picks} pointed_at={edit @pointed_at}/>
    </div>
  </div>
}

view Measures(group: Group) {
  digs = Set.of(group.pieces.map(it => storehouse.register.layers[it.findspot.layer].dig))

  <dl class="stats">
    <div><dt>"Pieces"</dt><dd>{group.pieces.size}</dd></div>
    <div><dt>"Rim found"</dt><dd>{percent(group.rim_total())}</dd></div>
    <div><dt>"Rim diameter"</dt><dd>{group.diameters()?.text() else "Unknown"}</dd></div>
    <div>
      <dt>"From {digs.size.with_noun("dig", "digs")}"</dt>
      <dd>{group.layers().size.with_noun("layer", "layers")}</dd>
    </div>
    <div><dt>"Kept in"</dt><dd>{group.boxes().size.with_noun("box", "boxes")}</dd></div>
  </dl>
}
