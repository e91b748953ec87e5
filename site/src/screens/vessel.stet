// One vessel, which is found by the id of any of its pieces, so its address lasts as it grows.
import icons { Icon }
import router
import extra/zoomable { Zoomable }
import widgets/tabs
import ../app { Frame, Missing }
import ../changes
import ../drawing/pot { Legend, PotDiagram }
import ../dialogs/join_dialog { JoinDialog }
import ../rules/fetching { fetch_list }
import ../rules/finds { Id }
import ../rules/groups { Group }
import ../rules/joins { Pair }
import ../rules/measures { percent }
import ../storehouse
import ../views/conflicts { ConflictAlert }
import ../views/join_list { JoinList }
import ../views/walk { FetchList }
import ../views/labels { GroupClays, GroupForms, StandingBadge }

type Panel = fetching | joins

view Vessel(id: Id, edit panel: Panel = :fetching) at "/vessels/{id}" in Frame {
  live found = storehouse.groups.first_where(it => it.has(id))

  if @found is some(group) {
    <Workbench group={group} panel={edit @panel}/>
  } else {
    <Missing what="vessel"/>
  }
}

view Workbench(group: Group, edit panel: Panel) {
  var is_joining = false
  var pointed_at = List<Id>()
  live picks = fetch_list(group.pieces, storehouse.register.boxes)

  // If the vessel splits, the screen stays with the larger part.
  fn remove(pair: Pair) {
    parts = group.without(pair)
    changes.remove_join(pair)
    if parts is [one, other] {
      larger = if other.pieces.size > one.pieces.size { other } else { one }
      router.replace("/vessels/{larger.leader}?panel={@panel.name}")
    }
  }

  <title>"{group.title()} · Pottery Fragment Register"</title>
  <header>
    <hgroup>
      <h1>{group.title()}</h1>
      <p class="row">
        <StandingBadge standing={group.standing()}/>
        <GroupForms group={group}/>
        <GroupClays group={group}/>
      </p>
    </hgroup>
    <button class="primary screen-only" on.click={@is_joining = true}>
      <Icon name={icons.link}/>"Record a join"
    </button>
  </header>
  if @is_joining { <JoinDialog on.close={@is_joining = false}/> }
  <ConflictAlert group={group} on.remove={remove(value)}/>
  <Measures group={group}/>
  <div class="beside-drawing">
    <figure>
      <Zoomable label="Drawing of {group.title()}">
        <PotDiagram
          group={group}
          order={@picks.map(it => it.piece.id)}
          pointed_at={edit @pointed_at}
        />
      </Zoomable>
      <Legend/>
    </figure>
    <div class="stack">
      <tabs.Tabs
        id="vessel"
        aria-label="Lists"
        items={Panel.all}
        selected={@panel}
        on.select={@panel = value}
      >
        view label(item) {
          if item == :fetching { "Fetch list" } else { "Joins ({group.joins.size})" }
        }
      </tabs.Tabs>
      <tabs.Panel id="vessel" class="stack">
        match @panel {
          :fetching => <FetchList picks={@picks} pointed_at={edit @pointed_at}/>
          :joins => <JoinList
            group={group}
            joins={group.joins}
            on.point={@pointed_at = value}
            on.remove={remove(value)}
          />
        }
      </tabs.Panel>
    </div>
  </div>
}

view Measures(group: Group) {
  digs = Set.of(group.pieces.map(it => storehouse.register.layers[it.findspot.layer].dig_key()))

  <dl class="stats">
    <div><dt>"Pieces"</dt><dd>{group.pieces.size}</dd></div>
    <div><dt>"Rim found"</dt><dd>{percent(group.rim_total())}</dd></div>
    <div><dt>"Rim diameter"</dt><dd>{group.diameters()?.text() else "Unknown"}</dd></div>
    <div>
      <dt>"From {digs.size.with_noun("dig", "digs")}"</dt>
      <dd>{group.layers().size.with_noun("layer", "layers")}</dd>
    </div>
    <div><dt>"Kept in"</dt><dd>{group.boxes().size.with_noun("box", "boxes")}</dd></div>
  </dl>
}
