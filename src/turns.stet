// Gives commands their turns at a store in the order that they came.
//
// A lock on the folder keeps a writer apart from everybody else, but it serves its waiters in no
// order. So each command holds a place in a queue until it has that lock. A writer first waits for
// everybody who's ahead of it, and a reader for the writers who are.
//
// A place is a shared lock on a byte of the rows file, which is never replaced. That writes
// nothing, takes only permission to read, and ends with its process. Two commands that come at once
// can have the same place, and then neither waits for the other.
part of pager

const place_count = 1 << 60

// Each list of places has its own range of bytes. A writer has the same place on both.
table Waiters | first_byte: Int {
  everybody   | 0
  writers     | 1 << 61
}

fn Waiters.are_in(self, queue: io.File, from: Int, to: Int) -> Bool {
  if from == to { return false }
  match Disk.is_locked(queue.handle, @first_byte + from, to - from) {
    :locked => true
    :unlocked => false
    :failed(reason) => fail queue.error(reason)
  }
}

fn Waiters.join(self, queue: io.File, place: Int) {
  if Disk.lock(queue.handle, @first_byte + place, 1, :shared) is :failed(reason) {
    fail queue.error(reason)
  }
}

// Returns a place that's behind everybody who's waiting, even if others come and go meanwhile.
fn end_of(queue: io.File) -> Int {
  if not Waiters.everybody.are_in(queue, 0, place_count) { return 0 }
  var low = 1, high = place_count
  while low < high {
    middle = (low + high) / 2
    is_too_early = Waiters.everybody.are_in(queue, middle, place_count)
    if is_too_early { low = middle + 1 } else { high = middle }
  }

  high
}

// Takes a place, which lasts until `queue` is closed, and waits for those ahead of it.
fn wait_in(queue: io.File, access: Access) {
  place = end_of(queue)
  Waiters.everybody.join(queue, place)
  if access is :writing { Waiters.writers.join(queue, place) }

  ahead: Waiters = if access is :writing { :everybody } else { :writers }
  var waited = 0ms
  while ahead.are_in(queue, 0, place) {
    if Timer.sleep(1ms) is not :woke { fail queue.error(:canceled) }
    waited += 1ms
    if waited == 10s {
      Log.line("waiting for the commands that came to the store first")
    }
  }
}
