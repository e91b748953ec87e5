// Each layer's minimum vessel count, which opens to show its working.
import icons { Icon }
import ../app { Frame }
import ../dialogs/layer_dialog { LayerDialog }
import ../lists
import ../rules/finds { Id }
import ../rules/minimum { Line, count_pots }
import ../storehouse
import ../transfers
import ../views/form_table { FormTable }
import ../views/working { Working }

view Layers() at "/layers" in Frame {
  var is_adding = false

  <title>"Layers · Pottery Fragment Register"</title>
  <header>
    <hgroup>
      <h1>"Layers"</h1>
      <p>
        "How many pots each layer held, at least. Open one to see its figures by form, and the working."
      </p>
    </hgroup>
    <button class="screen-only" on.click={transfers.download_counts()}>
      <Icon name={icons.download}/>"Download the counts"
    </button>
    <button class="primary screen-only" on.click={@is_adding = true}>
      <Icon name={icons.plus}/>"Add a layer"
    </button>
  </header>
  if @is_adding { <LayerDialog on.close={@is_adding = false}/> }
  for dig in lists.digs {
    <div class="dig">
      <h2>{dig.name}</h2>
      for layer in dig.items {
        <Stratum
          layer={layer.id}
          title="Layer {layer.record.name}"
          description={layer.record.description}
        />
      }
    </div>
  }
  if lists.digs.is_empty() {
    <p class="empty">"There are no layers yet."</p>
  } else {
    <div class="dig">
      <h2>"All digs"</h2>
      <Stratum
        layer={none}
        title="Whole storehouse"
        description="A pot in several layers counts once"
      />
    </div>
  }
  <Method/>
}

// One layer, or with none, all of them together.
view Stratum(layer: Id?, title: Str, description: Str) {
  var is_open = false
  var is_editing = false
  live count = count_pots(storehouse.groups, layer)
  live fragments = storehouse.register.fragments.count((_, it) => it.is_from(layer))

  <div class="stratum">
    <button class="plain" aria-expanded={@is_open} on.click={@is_open = not @is_open}>
      <Icon name={if @is_open { icons.chevron_down } else { icons.chevron_right }}/>
      <span class="name"><b>{title}</b><small>{description}</small></span>
      <PotRow lines={@count.lines}/>
      <span class="tally">
        <b class="count">{@count.pots.with_noun("pot", "pots")}</b>
        <small class="fragments">"from {@fragments.with_noun("fragment", "fragments")}"</small>
      </span>
    </button>
    if @is_open {
      <div class="stack working">
        <FormTable layer={layer}/>
        <h3>"Working"</h3>
        <Working lines={@count.lines} lots={@count.lots}/>
        if layer is not none {
          <p class="screen-only">
            <button class="small" on.click={@is_editing = true}>"Edit this layer"</button>
          </p>
        }
      </div>
    }
    if @is_editing { <LayerDialog id={layer} on.close={@is_editing = false}/> }
  </div>
}

const most_pots_drawn = 40

view PotRow(lines: [Line]) {
  clays = lines.flat_map(line => List.filled(line.pots, line.band.clay))

  <span class="pots" aria-hidden="true">
    for at, clay in clays[..min(clays.size, most_pots_drawn)] key at {
      <svg viewBox="0 0 24 28" style.color={storehouse.register.clays[clay].tint.color}>
        <path d="M7 2h10l-1.5 3.5C20 7 22 10 22 14c0 5-4 9-6.5 12h-7C6 23 2 19 2 14c0-4 2-7 6.5-8.5z"/>
        <path d="M8.5 5.5h7M2.5 11h19"/>
      </svg>
    }
    if clays.size > most_pots_drawn { <small>"and {clays.size - most_pots_drawn} more"</small> }
  </span>
}

view Method() {
  <section>
    <h2>"How the pots are counted"</h2>
    <div class="columns">
      <p>
        <b>"Different pots. "</b>
        "Pieces of different clays or forms can't be one pot, and nor can rims that measure more than 2 cm apart. A piece with no form could be from a pot of any."
      </p>
      <p>
        <b>"Too much rim. "</b>
        "Rims that are alike need a pot for each circle that they begin, so 130% is two pots. Two vessels that each have over half a rim are two pots."
      </p>
      <p>
        <b>"Joins. "</b>
        "A vessel counts in each layer that has a piece of it, with its whole rim. Probable joins are taken as right. An impossible group's pieces count singly."
      </p>
    </div>
  </section>
}
