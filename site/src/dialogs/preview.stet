// Shows the group that a change would make, before it's saved, or else why it can't be made.
import ../drawing/pot { PotSketch }
import ../rules/finds { Id }
import ../rules/groups { Group, groups_in }
import ../rules/measures { percent }
import ../rules/register { Refusal, Register }
import ../views/conflicts { explain }

pub type Preview<T> = unready(hint: Text) | refused(Refusal) | ready(change: T, group: Group)

pub fn group_with(id: Id, register: Register) -> Group {
  groups_in(register).first_where(it => it.has(id)) else panic("it has a group")
}

// While the number is blank, this gives the invitation to fill it in.
pub fn not_found(number: Str, invitation: Str) -> Text {
  if number.is_blank() { invitation } else { "No fragment has the number {number.trim()}." }
}

pub view Outcome<T>(outcome: Preview<T>, overfull_advice: Str) {
  <div class="outcome" role="status">
    match outcome {
      :unready(hint) => <p class="muted">{hint}</p>
      :refused(refusal) => <div>
        <p class="danger">{refusal.explanation()}</p>
        if refusal is :rim_overfull(_, _) {
          <small>{overfull_advice}</small>
        }
      </div>
      :ready(_, group) => {
        <PotSketch group={group}/>
        <div>
          <p>
            if group.is_loose() {
              "{group.title()} would be joined to nothing."
            } else {
              "{group.title()} would have {group.pieces.size} pieces and {percent(group.rim_total())} of its rim."
            }
          </p>
          if group.standing() == :impossible {
            <p class="danger">
              "It would be flagged as impossible. {group.conflicts().map(it => explain(it)).join(" ")}"
            </p>
          }
        </div>
      }
    }
  </div>
}
