// A vessel's pieces in shelf order, to tick off on the way round the store.
import icons { Icon }
import ../rules/fetching { Pick }
import ../rules/finds { Fragment, Id }
import ../rules/parts { describe }
import ../ticks { is_ticked, mark }
import ./labels { findspot_text }

pub view FetchList(picks: [Pick], edit pointed_at: List<Id>) {
  live pieces = picks.map(it => it.piece)
  live fetched_count = @pieces.count(piece => is_ticked(piece))
  live stops = List.filled_by(picks.size, at => at).group_by(at => picks[at].piece.home_box)

  <div class="row screen-only">
    <p role="status" class="progress">"{@fetched_count} of {picks.size} fetched"</p>
    <button class="ghost small end" disabled={@fetched_count == 0} on.click={mark(@pieces, false)}>
      "Clear ticks"
    </button>
    <button class="small" on.click={Window.print()}><Icon name={icons.printer}/>"Print"</button>
  </div>
  <ol class="walk">
    for box_id, positions in @stops key box_id {
      box = picks[positions[0]].box
      <li class="stop">
        <div><h3>"Box {box.label}"</h3><p class="place">{box.place()}</p></div>
        <ul>
          for at in positions key picks[at].piece.id {
            <PickRow piece={picks[at].piece} marker={at + 1} pointed_at={edit @pointed_at}/>
          }
        </ul>
      </li>
    }
  </ol>
}

view PickRow(piece: Fragment, marker: Int, edit pointed_at: List<Id>) {
  <li
    class="pick"
    class.pointed-at={@pointed_at.has(piece.id)}
    on.pointerenter={@pointed_at = [piece.id]}
    on.pointerleave={@pointed_at = []}
  >
    <span class="marker">{marker}</span>
    <div>
      <p class="what">
        <b><a href="/fragments/{piece.id}">{piece.number}</a></b>" {describe(piece.part)}"
      </p>
      <small class="findspot muted">{findspot_text(piece.findspot)}</small>
    </div>
    <input
      type="checkbox"
      aria-label="Fetched {piece.number}"
      checked={is_ticked(piece)}
      on.change={mark([piece], checked)}
    />
  </li>
}
