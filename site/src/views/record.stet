// What's recorded of one fragment.
import ../rules/finds { Fragment }
import ../rules/parts { describe }
import ../storehouse
import ./labels { ClayLabel, findspot_text }

pub view Record(piece: Fragment) {
  box = storehouse.register.boxes[piece.home_box]

  <dl class="record">
    <dt>"Part"</dt><dd>{describe(piece.part)}</dd>
    <dt>"Clay"</dt><dd><ClayLabel clay={storehouse.register.clays[piece.clay]}/></dd>
    if piece.form is not none {
      <dt>"Form"</dt>
      <dd>{storehouse.register.form_name(piece.form)}</dd>
    }
    <dt>"Findspot"</dt><dd>{findspot_text(piece.findspot)}</dd>
    <dt>"Home box"</dt><dd>"Box {box.label} · {box.place()}"</dd>
    if piece.note != "" {
      <dt>"Note"</dt>
      <dd>{piece.note}</dd>
    }
  </dl>
}
