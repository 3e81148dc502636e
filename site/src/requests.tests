// A test's tab has a frame after each of its steps, so only these can put several in one frame.

fn queued(asked: [Request]) -> List<Request> {
  var queue = List<Request>()
  for request in asked { enqueue(edit queue, request) }
  queue
}

test "a stroke and its Undo keep their sequence" {
  asked: List<Request> = [:point(none), :start_work(:pipe), :stop_work, :undo]
  expect queued(asked) == asked
}

test "a Fill now goes ahead of all but earlier ones, and only a later Undo can take it back" {
  expect queued([:start_work(:gravel), :stop_work, :undo, :fill_now(10), :fill_now(0), :undo])
    == [:fill_now(10), :fill_now(0), :start_work(:gravel), :stop_work, :undo]
}

test "with no picture, a stroke ends before any Undo, and none starts" {
  expect without_picture([]) == [:stop_work]
  expect without_picture([:fill_now(10), :point(none), :start_work(:pipe), :undo])
    == [:fill_now(10), :stop_work, :undo]
}
