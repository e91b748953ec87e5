// The first screen, with the storehouse's totals and a card for each vessel.
import icons { Icon }
import text_search
import extra/data_table/pagination { Pagination }
import ../app { Frame }
import ../views/banners { ExampleBanner }
import ../views/labels { GroupClays, GroupForms, StandingBadge }
import ../drawing/pot { PotSketch }
import ../dialogs/join_dialog { JoinDialog }
import ../rules/groups { Group }
import ../rules/measures { percent }
import ../rules/minimum { count_pots }
import ../rules/naming { single_spaced }
import ../storehouse

const cards_per_page = 30

view Vessels(edit search: Text = "", edit page: Int = 1) at "/" in Frame {
  var is_joining = false

  // Impossible groups come first, since they need attention, and then the largest vessels.
  live joined = storehouse.groups
    .filter(it => not it.is_loose())
    .sorted_by(it => (it.conflicts().is_empty(), -it.pieces.size))
  live found = @joined.filter(it => matches(it, @search))
  live page_count = max(@found.size.ceil_div(cards_per_page), 1)
  live shown_page = @page.clamp(1, @page_count)
  live shown = @found[
    (@shown_page - 1) * cards_per_page..min(@shown_page * cards_per_page, @found.size)
  ].list()

  <title>"Vessels · Pottery Fragment Register"</title>
  <ExampleBanner/>
  <header>
    <hgroup>
      <h1>"Vessels"</h1>
      <p>"Pots put back together from the joins, wherever their pieces were found or are kept."</p>
    </hgroup>
    <button class="primary screen-only" on.click={@is_joining = true}>
      <Icon name={icons.link}/>"Record a join"
    </button>
  </header>
  if @is_joining { <JoinDialog on.close={@is_joining = false}/> }
  <Totals/>
  if @joined.is_empty() {
    <div class="empty">
      <p>"There are no vessels yet. Record some fragments, and then join two of them."</p>
      <a class="button" href="/fragments">"Go to the fragments"</a>
    </div>
  } else {
    <input
      type="search"
      aria-label="Search vessels"
      placeholder="Search by fragment number, clay, form or note"
      value={edit @search}
      on.input={@page = 1}
    />
    if @found.is_empty() { <p class="empty">"No vessel matches that."</p> }
    <ul class="gallery">
      for group in @shown { <VesselCard group={group}/> }
    </ul>
    if @page_count > 1 {
      <Pagination page={@shown_page} page_count={@page_count} on.change={@page = value}/>
    }
  }
}

fn matches(group: Group, search: Str) -> Bool {
  wanted = single_spaced(search)
  wanted.is_empty() or group.pieces.any(it => {
    text_search.contains(
      single_spaced("{it.number} {storehouse.register.clays[it.clay].name} {it.note}"),
      wanted,
    ) or text_search.contains(single_spaced(storehouse.register.form_name(it.form)), wanted)
  })
}

view Totals() {
  live standings = storehouse.groups.map(it => it.standing())
  live impossible = @standings.count(it => it == :impossible)
  live minimum = count_pots(storehouse.groups, none).pots

  <dl class="stats">
    <div><dt>"Fragments"</dt><dd>{storehouse.register.fragments.size.with_commas()}</dd></div>
    <div><dt>"Still loose"</dt><dd>{@standings.count(it => it == :loose).with_commas()}</dd></div>
    <div>
      <dt>"Vessels"</dt><dd>{@standings.count(it => it is :certain | :probable).with_commas()}</dd>
    </div>
    <div><dt>"Impossible groups"</dt><dd class.danger={@impossible > 0}>{@impossible}</dd></div>
    <div><dt>"Pots, at least"</dt><dd>{@minimum.with_commas()}</dd></div>
  </dl>
}

view VesselCard(group: Group) {
  live standing = group.standing()

  <li class="vessel-card" class.impossible={@standing == :impossible}>
    <PotSketch group={group}/>
    <h2><a href="/vessels/{group.leader}">{group.title()}</a></h2>
    <p class="row"><GroupForms group={group}/><GroupClays group={group}/></p>
    <p class="muted rim">
      if group.diameters() is some(span) {
        "{percent(group.rim_total())} of rim · " <span>"Ø {span.text()}"</span>
      } else {
        "No measured rim"
      }
    </p>
    <p class="muted spread">
      "{group.pieces.size} pieces in {group.boxes().size.with_noun("box", "boxes")}"
    </p>
    <StandingBadge standing={@standing}/>
  </li>
}
