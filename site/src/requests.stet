// What the player has asked for. It all waits in one queue, for the session's next frame.
import shading { Vec2 }
import ./tools { Tool }
import ./work_orders { DepthCm }

// A point runs from (0, 0) to (1, 1) across the window.
pub type Request =
  | point(Vec2?)
  | start_work(Tool)
  | stop_work
  | drag_view(from: Vec2, to: Vec2, scale: F32)
  | undo
  | fill_now(DepthCm)

var waiting: List<Request> = []

pub fn send(request: Request) { enqueue(edit @waiting, request) }

// Empties the queue, and returns what this frame should carry out.
pub fn take_all(has_picture: Bool) -> List<Request> {
  asked = replace(edit @waiting, [])
  if has_picture { asked } else { without_picture(asked) }
}

// A Fill now is only good for the road that it was priced on.
pub fn drop_fills() { @waiting.retain(request => not is_fill(request)) }

fn is_fill(request: Request) -> Bool { request is :fill_now(_) }

// The office priced a Fill now on the road and the funds of the last frame, so it goes ahead of all
// that could change those. An Undo that it passes is dropped, since that was meant for earlier
// work.
fn enqueue(edit queue: List<Request>, request: Request) {
  if is_fill(request) {
    queue.retain(other => other != :undo)
    queue.insert(queue.count(is_fill), request)
  } else {
    queue.push(request)
  }
}

// With no picture there's nothing to point at, so any stroke ends. Fill now and Undo still work.
fn without_picture(asked: [Request]) -> List<Request> {
  asked.filter(is_fill) + [Request.stop_work] + asked.filter(request => request == :undo)
}
