// The layers, boxes, clays and forms, in the orders in which the screens show them.
import ./storehouse

pub live layers =
  storehouse.register.layers.map((id, it) => (id, it)).sorted_by(((_, it)) => it.order())

pub live digs = @layers.group_by(((_, it)) => it.dig_key())

pub live boxes =
  storehouse.register.boxes.map((id, it) => (id, it)).sorted_by(((_, it)) => it.order())

pub live clays = storehouse.register.clays.map((id, it) => (id, it))

pub live forms =
  storehouse.register.forms.map((id, it) => (id, it)).sorted_by(((_, it)) => it.order())
