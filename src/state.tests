import ./layout { Arrow, Description }
import ./sample { sample_hall, sign_showing }

const to_red = Arrow { direction: :right, to: "red" }

// The sample hall, where the sign at east may be sending step-free passengers with goods to red.
fn state_with(confirmed: Arrow?, pending: Arrow?) -> State {
  var state = State {}
  state.replace_layout(Layout(sample_hall()))
  state.signs.put("east", sign_showing(:goods_step_free, confirmed, pending))
  state
}

fn edited_hall(make_edit: fn(edit Description)) -> Layout {
  var description = sample_hall()
  make_edit(edit description)
  Layout(description)
}

test "a new layout can't make a confirmed or a pending arrow wrong" {
  (confirmed, pending) = each<(Arrow?, Arrow?)>((to_red, to_red), (to_red, none), (none, to_red))
  var state = state_with(confirmed, pending)
  for layout in [
    edited_hall(hall => hall.lanes[2].accepts = [:goods, :no_goods_step_free]),
    edited_hall(hall => hall.corridors[6].has_stairs = true),
    edited_hall(hall => hall.corridors[6].to = "west"),
    edited_hall(hall => hall.corridors[6].direction = :ahead),
    edited_hall(hall => hall.corridors.truncate(6)),
  ] {
    expect state.replace_layout(layout) fails signs and signs.junctions == ["east"]
    expect state.layout().description() == sample_hall()
  }
}

test "a new layout may change whatever no arrow relies on" {
  var state = state_with(to_red, to_red)
  layout = edited_hall(hall => {
    hall.lanes[2].accepts = [:goods_step_free]
    hall.corridors[6].meters = 99
    hall.corridors[6].name = "renamed"
    hall.corridors[5].has_stairs = true
  })

  state.replace_layout(layout)
  expect state.layout().description() == layout.description()
}

test "a junction can't be removed while it has a sign" {
  var state = state_with(none, none)
  expect state.replace_layout(Layout.empty()) fails signs and signs.junctions == ["east"]
}
