// Messages that cross a move, a jump, a change of width or a reconnection.
import server/scenarios
import ../samples { every_sequence }
import ./driver { Driver, Model, Step }
import ./harness { ann, with_server }

with scenarios

type Steps = List<Step> where it.size <= 40

test "in any order of events, the reader keeps their place" (model: Model, steps: Steps) {
  with_server(() => {
    var display = Driver(ann, model)
    for step in [Step.all_is_quiet] + steps + [:all_is_quiet] { display.step(step) }
  })
}

test "the reader keeps their place in every short race with a change of view" {
  set_time_limit(120s)
  move = each(Step.forward, Step.read(9, 4))
  change = each(Step.resize(:tiny), Step.reconnect, Step.pick_up(:large))
  steps: List<Step> = [:back, :server_runs, :display_runs, :old_message_arrives]
  with_server(() => {
    var display = Driver(ann, :small)
    for race in every_sequence(steps, 3) {
      for step in [Step.resize(:small), :all_is_quiet, :read(4, 3), :all_is_quiet, move] {
        display.step(step)
      }

      for step in [race[0], change, race[1], race[2]] { display.step(step) }
      for step in [Step.all_is_quiet, :old_message_arrives, :all_is_quiet] { display.step(step) }
    }
  })
}

test "the reader keeps their place in every short race with a jump" {
  set_time_limit(120s)
  jump = each(driver.Jump.skip_back, :find_next, :go_back)
  change = each(Step.forward, :ask_to(:find_nothing), :resize(:tiny), :reconnect)
  steps: List<Step> = [change, :server_runs, :display_runs]
  with_server(() => {
    var display = Driver(ann, :small)
    for race in every_sequence(steps, 4) {
      // Line 2 begins a paragraph. It's been recalled, and the display hasn't heard so yet.
      for step in [Step.resize(:small), :all_is_quiet, :read(3, 0), :all_is_quiet, :forward] {
        display.step(step)
      }

      for step in [Step.server_runs, :ask_to(jump)] { display.step(step) }
      for step in race { display.step(step) }
      display.step(:all_is_quiet)
    }
  })
}

test "the reader keeps their place in every short race for the return line's slot" {
  set_time_limit(120s)
  model = each(Model.tiny, :small, :tall)
  change = each(Step.read(0, 3), :ask_to(:go_back), :ask_to(:find_next), :line_is_damaged)
  steps: List<Step> = [change, :server_runs, :display_runs]
  with_server(() => {
    var display = Driver(ann, model)
    for race in every_sequence(steps, 4) {
      // Line 0 is the return line, and the server has just heard that the reader wants a far one.
      for step in [Step.all_is_quiet, :read(0, 3), :all_is_quiet, :ask_to(:find_next)] {
        display.step(step)
      }

      for step in [Step.all_is_quiet, :read(9, 0), :server_runs] { display.step(step) }
      for step in race { display.step(step) }
    }

    display.step(:all_is_quiet)
  })
}

test "a reader who moves to a gap before their jump is answered stays where they were" {
  with_server(() => {
    var display = Driver(ann, each(Model.tiny, :large))
    for step in [Step.all_is_quiet, :ask_to(each(driver.Jump.find_next, :skip_on)), :back] {
      display.step(step)
    }

    display.step(:all_is_quiet)
    expect display.server_place.word == 0
  })
}

test "a display that was put down with an unsaved move doesn't undo what was read on another" {
  with_server(() => {
    var display = Driver(ann, :small)
    for step in [Step.all_is_quiet, :forward, :pick_up(:large), :all_is_quiet] {
      display.step(step)
    }

    for step in [Step.read(4, 0), :all_is_quiet] { display.step(step) }
    reached = display.server_place
    for step in [Step.swap_displays, :all_is_quiet] { display.step(step) }
    expect display.server_place == reached
  })
}
