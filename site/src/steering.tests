// The page's own events are tested in views/canvas.tests.
import shading { vec2 }
import ./helpers/basics { tile }

const somewhere = Aim.seen(vec2(0.5, 0.5))

fn pressed_by(holder: Holder, tool: Tool) -> Steering {
  var steering = Steering()
  gestures: List<Gesture> = match holder {
    :pointer(id) => [:pointer_down(id, somewhere)]
    :keys => [:arrow(0, 1), :space_down]
  }

  for gesture in gestures { expect steering.hear(gesture, tool) is not none }
  expect steering.holds_a_tool()
  steering
}

// What can end a press, and what it orders. A second finger has the id 2.
fn endings(holder: Holder, tool: Tool) -> List<(Gesture, Order)> {
  [
    Gesture.pointer_up(1), :pointer_gone(1), :pointer_up(2), :pointer_gone(2), :space_up, :escape,
    :focus_gone,
  ].filter_map(gesture => {
    var steering = pressed_by(holder, tool)
    order = steering.hear(gesture, :pour)
    expect steering.holds_a_tool() == (order is none)
    (gesture, try order)
  })
}

test "a pointer's press is ended by that pointer, or by Escape if it began a stroke" (tool: Tool) {
  var due: List<(Gesture, Order)> = [(:pointer_up(1), :release), (:pointer_gone(1), :leave)]
  if tool is :wall | :baffle | :tank | :cut { due.push((:escape, :leave)) }
  expect endings(:pointer(1), tool) == due
}

test "Space's press is ended by Space, by Escape or by the loss of the focus" (tool: Tool) {
  expect endings(:keys, tool) == [(:space_up, :release), (:escape, :leave), (:focus_gone, :leave)]
}

test "turning the lesson drops the tool, and the finger keeps the hand until it's lifted" {
  var steering = pressed_by(:pointer(1), :wall)
  steering.follow(:leave)
  expect not steering.holds_a_tool() and steering.hear(:pointer_down(2, somewhere), :wall) is none
  expect steering.hear(:pointer_up(1), :wall) == :release
  expect steering.hear(:pointer_down(2, somewhere), :wall) == :press(somewhere)
}

test "the keys go on from where they left the hand, and stop at her plating and her roof" {
  var steering = Steering()
  expect steering.hear(:arrow(4, 0), :car) == :point(:aboard(tile(54, 29)))
  _ = steering.hear(:pointer_move(1, somewhere), :car)
  expect steering.hear(:space_down, :car) is none
  for (across, up, column, row) in [(1, 0, 55, 29), (99, 99, 97, 51), (-99, -99, 2, 3)] {
    expect steering.hear(:arrow(across, up), :car) == :point(:aboard(tile(column, row)))
  }

  expect steering.hear(:space_down, :car) == :press(:aboard(tile(2, 3)))
}
