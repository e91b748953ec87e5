// One fragment, with its record, its joins and the pieces that it might join.
import icons { Icon }
import router
import widgets/dialog
import widgets/toasts
import ../app { Frame, Missing }
import ../changes
import ../drawing/pot { PotSketch }
import ../dialogs/fragment_dialog { FragmentDialog }
import ../dialogs/join_dialog { JoinDialog }
import ../dialogs/merge_dialog { MergeDialog }
import ../rules/finds { Fragment, Id }
import ../rules/groups { Group }
import ../rules/matching { clue_between, worth_trying }
import ../rules/parts { describe }
import ../rules/register { Seen }
import ../storehouse
import ../views/conflicts { ConflictAlert }
import ../views/join_list { JoinList }
import ../views/labels { StandingBadge }
import ../views/record { Record }

view FragmentScreen(id: Id) at "/fragments/{id}" in Frame {
  live found = storehouse.groups.first_where(it => it.has(id))

  if @found is some(group) and storehouse.register.fragments.get(id) is some(piece) {
    <Card piece={piece} group={group}/>
  } else {
    <Missing what="fragment"/>
  }
}

action remove(piece: Fragment, join_count: Int) {
  skip if running

  detail = if join_count == 0 {
    ""
  } else {
    "Its {join_count.with_noun("join", "joins")} will go with it."
  }

  if await dialog.confirm(
    "Remove {piece.number}?",
    detail: detail,
    accept: "Remove it",
    is_destructive: true,
  ) {
    changes.remove_fragment(Seen { id: piece.id, record: piece }) catch refusal {
      toasts.show(refusal.explanation(), kind: :error)
      return
    }

    router.replace("/fragments")
  }
}

view Card(piece: Fragment, group: Group) {
  var is_editing = false
  var is_merging = false
  var joining_to: Text? = none
  live joins = group.joins.filter(it => it.pair.has(piece.id))

  <title>"Fragment {piece.number} · Pottery Fragment Register"</title>
  <header>
    <h1>"Fragment {piece.number}"</h1>
    <div class="row screen-only">
      <button class="ghost" on.click={remove(piece, @joins.size)}>"Remove"</button>
      <button class="ghost" on.click={@is_merging = true}>"Merge a duplicate"</button>
      <button on.click={@is_editing = true}><Icon name={icons.pencil}/>"Edit"</button>
      <button class="primary" on.click={@joining_to = ""}>
        <Icon name={icons.link}/>"Record a join"
      </button>
    </div>
  </header>
  if @is_editing {
    <FragmentDialog id={piece.id} on.close={@is_editing = false}/>
  }
  if @is_merging {
    <MergeDialog key={piece.id} piece={piece} on.close={@is_merging = false}/>
  }
  if @joining_to is some(number) {
    <JoinDialog first_number={piece.number} second_number={number} on.close={@joining_to = none}/>
  }
  <ConflictAlert group={group} on.remove={changes.remove_join(value)}/>
  <div class="beside-drawing">
    <figure class="stack">
      <PotSketch group={group} singled_out={piece.id}/>
      <figcaption class="row">
        if not group.is_loose() {
          <span>
            "One of {group.pieces.size} pieces of "
            <a href="/vessels/{piece.id}">{group.title()}</a>
          </span>
        }
        <StandingBadge standing={group.standing()}/>
      </figcaption>
    </figure>
    <div class="stack">
      <Record piece={piece}/>
      <h2>"Joins"</h2>
      if @joins.is_empty() {
        <p class="muted">"It isn't joined to anything yet."</p>
      } else {
        <JoinList group={group} joins={@joins} on.remove={changes.remove_join(value)}/>
      }
      <h2>"Worth trying"</h2>
      <Suggestions piece={piece} group={group} on.choose={@joining_to = value}/>
    </div>
  </div>
}

const suggestions_at_once = 6

view Suggestions(piece: Fragment, group: Group, on.choose: Text) {
  var shown = suggestions_at_once
  live found = worth_trying(piece, group, storehouse.groups)

  if @found.is_empty() {
    <p class="muted">
      if group.standing() == :impossible {
        "Settle its group's conflict first."
      } else {
        "No loose fragment or other vessel could be from its pot."
      }
    </p>
    return
  }
  <ul class="list suggestions">
    for other in @found[..min(@shown, @found.size)] {
      <li>
        <div>
          <span><a href="/fragments/{other.id}">{other.number}</a>" {describe(other.part)}"</span>
          <small>
            "{clue_between(piece, other).label} · in box {storehouse.register.boxes[other.home_box].label}"
          </small>
        </div>
        <button
          class="small"
          aria-label="Join to {other.number}"
          on.click={on.choose(other.number)}
        >
          "Join…"
        </button>
      </li>
    }
  </ul>
  if @found.size > @shown {
    <button class="ghost" on.click={@shown *= 2}>"Show more of the {@found.size}"</button>
  }
}
