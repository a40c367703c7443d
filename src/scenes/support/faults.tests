// The faults that scenes put the server through.
import tasks
import server/scenarios { Reply }
import ./calls { report }
import ./setup { february }

// Unlike `set_disk_fault(:full)`, this lets the store use the room that it had set aside.
pub fn fill_disk() {
  scenarios.main_host().edit_disk(disk => { disk.free_bytes = 0 })
  expect any number in 0..2_000 { report("r{number}", february(3), 5).status() == 507 }
}

// Sends `count` writes at once, and then each again in turn. One that was acknowledged has to be a
// repeat by then, and any other has to be a repeat or be accepted. The scene runs many times, each
// with a different fault among the first tries: a crash, a power loss, a full disk or a failed
// sync.
pub fn race_then_retry(count: Size, send: concurrent fn(Int) -> Reply) {
  replies = simulate(() => tasks.map_index(count, step => send(step)))
  for step, reply in replies {
    status = send(step).status()
    expect status == 200 or (status == 201 and reply.end is not :status(201))
  }
}
