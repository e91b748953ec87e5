// The storehouse's racks, with each box on its shelf.
import icons { Icon }
import ../app { Frame }
import ../dialogs/box_dialog { BoxDialog }
import ../lists
import ../rules/finds { Fragment, Id, StorageBox }
import ../rules/naming { known_as }
import ../storehouse
import ./fragments { address_of_box }

view Boxes() at "/boxes" in Frame {
  var is_adding = false
  var editing: Id? = none
  live racks = lists.boxes.group_by(((_, box)) => known_as(box.rack))
  live contents = storehouse.register.fragments.values().group_by(it => it.home_box)

  <title>"Boxes · Pottery Fragment Register"</title>
  <header>
    <hgroup>
      <h1>"Boxes"</h1>
      <p>"Fetch lists go rack by rack and shelf by shelf. Move a box, and they follow."</p>
    </hgroup>
    <button class="primary screen-only" on.click={@is_adding = true}>
      <Icon name={icons.plus}/>"Add a box"
    </button>
  </header>
  if @is_adding { <BoxDialog on.close={@is_adding = false}/> }
  if @editing is some(id) { <BoxDialog id={id} on.close={@editing = none}/> }
  if @racks.is_empty() { <p class="empty">"There are no boxes yet."</p> }
  <div class="racks">
    for rack, in_rack in @racks key rack {
      <div class="rack">
        <h2>"Rack {in_rack[0].1.rack}"</h2>
        for shelf, on_shelf in in_rack.group_by(((_, box)) => known_as(box.shelf)) key shelf {
          <div class="shelf">
            <h3>"Shelf {on_shelf[0].1.shelf}"</h3>
            <ul>
              for (id, box) in on_shelf key id {
                <Carton box={box} contents={@contents.get(id) else []} on.open={@editing = id}/>
              }
            </ul>
          </div>
        }
      </div>
    }
  </div>
}

const most_sherds_drawn = 18

view Carton(box: StorageBox, contents: [Fragment], on.open) {
  <li class="carton">
    <div class="heap" aria-hidden="true">
      for piece in contents[..min(contents.size, most_sherds_drawn)] {
        <span style.background-color={storehouse.register.clays[piece.clay].tint.color}></span>
      }
    </div>
    <div class="ticket">
      <div>
        <b><a href={address_of_box(box.label)}>"Box {box.label}"</a></b>
        <small>{contents.size.with_noun("fragment", "fragments")}</small>
      </div>
      <button
        class="ghost icon small"
        aria-label="Edit box {box.label}"
        data-tip="Move or rename"
        on.click={on.open()}
      >
        <Icon name={icons.pencil}/>
      </button>
    </div>
  </li>
}
