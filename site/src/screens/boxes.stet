// The storehouse's racks, with each box on its shelf.
import icons { Icon }
import ../app { Frame }
import ../dialogs/box_dialog { BoxDialog }
import ../lists { sections_of }
import ../rules/finds { Fragment, Id, StorageBox }
import ../storehouse
import ./fragments { address_of_box }

view Boxes() at "/boxes" in Frame {
  var is_adding = false
  var editing: Id? = none
  live racks = sections_of(lists.boxes, box => box.rack)
  live contents = storehouse.register.fragments.values().group_by(it => it.home_box)

  <title>"Boxes · Pottery Fragment Register"</title>
  <header>
    <hgroup>
      <h1>"Boxes"</h1>
      <p>"Fetch lists go rack by rack and shelf by shelf. Move a box, and they follow."</p>
    </hgroup>
    <button class="primary screen-only" on.click={@is_adding = true}>
      <Icon name={icons.plus}/>"Add a box"
    </button>
  </header>
  if @is_adding { <BoxDialog on.close={@is_adding = false}/> }
  if @editing is some(id) { <BoxDialog id={id} on.close={@editing = none}/> }
  if @racks.is_empty() { <p class="empty">"There are no boxes yet."</p> }
  <div class="racks">
    for rack in @racks {
      <div class="rack">
        <h2>"Rack {rack.name}"</h2>
        for shelf in sections_of(rack.items, box => box.shelf) {
          <div class="shelf">
            <h3>"Shelf {shelf.name}"</h3>
            <ul>
              for box in shelf.items {
                <Carton
                  box={box.record}
                  contents={@contents.get(box.id) else []}
                  on.open={@editing = box.id}
                />
              }
            </ul>
          </div>
        }
      </div>
    }
  </div>
}

const most_sherds_drawn = 18

view Carton(box: StorageBox, contents: [Fragment], on.open) {
  <li class="carton">
    <div class="heap" aria-hidden="true">
      for piece in contents[..min(contents.size, most_sherds_drawn)] {
        <span style.background-color={storehouse.register.clays[piece.clay].tint.color}></span>
      }
    </div>
    <div class="ticket">
      <div>
        <b><a href={address_of_box(box.label)}>"Box {box.label}"</a></b>
        <small>{contents.size.with_noun("fragment", "fragments")}</small>
      </div>
      <button
        class="ghost icon small"
        aria-label="Edit box {box.label}"
        data-tip="Move or rename"
        on.click={on.open()}
      >
        <Icon name={icons.pencil}/>
      </button>
    </div>
  </li>
}
