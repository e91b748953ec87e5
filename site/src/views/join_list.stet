// A list of some of a group's joins, which says what removing each one would do.
import icons { Icon }
import widgets/toasts
import ../changes
import ../rules/finds { Id }
import ../rules/groups { Group }
import ../rules/joins { Certainty, Join, Pair }
import ./labels { pair_text }

fn set_certainty(pair: Pair, certainty: Certainty) {
  changes.set_certainty(pair, certainty) catch refusal {
    toasts.show(refusal.explanation(), kind: :error)
  }
}

// `on.point` is given the two fragments of the join that the pointer is on, or none as it leaves.
pub view JoinList(group: Group, joins: [Join], on.remove: Pair, on.point: List<Id>) {
  <ul class="list joins" tabindex="-1">
    for join in joins {
      names = pair_text(join.pair)
      <li
        on.pointerenter={on.point([join.pair.first, join.pair.second])}
        on.pointerleave={on.point([])}
      >
        <div><b>{names}</b><small>{effect_of_removing(group, join.pair)}</small></div>
        <select
          aria-label="Join of {names}"
          value={join.certainty}
          on.change={set_certainty(join.pair, value)}
        >
          <option value="physical">"Physical"</option>
          <option value="probable">"Probable"</option>
        </select>
        <button
          class="ghost icon"
          aria-label="Remove the join of {names}"
          data-tip="Remove this join"
          on.click={on.remove(join.pair)}
        >
          <Icon name={icons.unlink}/>
        </button>
      </li>
    }
  </ul>
}

fn effect_of_removing(group: Group, pair: Pair) -> Text {
  match group.without(pair) {
    [one, other] => "Removing it splits the pieces into {one.pieces.size} and {other.pieces.size}."
    else => "Other joins connect these too."
  }
}
