// Gives labs turns at the workers that check uploads.
//
// The work queue is lost at a restart, and would let one lab's backlog take every worker. So the
// backlog stays in the store, and each lab has a task that hands the queue one upload at a time. A
// lab then holds at most one worker, and goes to the back of the line after each upload.
import backoff
import tasks
import server/work_queue
import ./intake
import ./state { database, State }

const worker_count = 4
const max_tries = 10
const max_labs_in_line = 100_000

locked port Checks = work_queue.Queue<Text, ()>
shared port Roll = LabRoll { last, advance }

// The newest lab that has a task. Later ids sort after earlier ones.
type LabRoll { lab: Text = "" }

fn LabRoll.last(self) -> Text { @lab }
fn LabRoll.advance(edit self, take lab: Text) { @lab = lab }

// Runs until the server stops.
pub fn check_uploads() {
  with Checks = work_queue.new(max_labs_in_line), Roll = LabRoll {} {
    _ = tasks.all(
      () => tasks.each_index(
        worker_count,
        _ => work_queue.worker(Checks, id => intake.process(id)),
      ),
      () => tasks.workers(max_tasks: tasks.unlimited, next_lab, lab => serve_lab(lab)),
    )
  }
}

fn next_lab() -> tasks.Next<Text> {
  last = Roll.last()
  lab = wait_for(state => state.labs.all().after(last).limit(1).keys().pop()) else return :done
  Roll.advance(lab)
  :ok(lab)
}

fn serve_lab(lab: Str) {
  while wait_for(state => oldest_waiting(state, lab)) is some(id) { see_through(id) }
}

fn oldest_waiting(state: State, lab: Str) -> Text? {
  state.uploads.all_with_key(it => it.waiting_by_lab, lab).limit(1).keys().pop()
}

// Returns what `find` does, once it finds something, or none if the server is stopping.
fn wait_for(find: pure fn(State) -> Text?) -> Text? {
  while not tasks.is_canceled() {
    if find(database.state()) is some(found) { return found }

    watch = database.watch(state => find(state) is not none) catch e {
      Log.line("couldn't watch for work: {e}")
      _ = tasks.sleep(1s)
      continue
    }

    _ = watch.key.wait_until(() => watch.is_due())
  }

  none
}

// A check that keeps failing is given up after some minutes, or it would block its lab for good.
fn see_through(id: Str) {
  var retries = backoff.Backoff.new(max_attempts: max_tries, first_delay: 1s, max_delay: 5m)
  while not try_check(id) {
    if retries.wait() { continue }
    if tasks.is_canceled() { return }  // The next start takes it up again.
    return intake.give_up(id) catch e { Log.line("couldn't give up upload {id}: {e}") }
  }
}

fn try_check(id: Str) -> Bool {
  work_queue.call(Checks, id) catch e {
    Log.line("couldn't check upload {id}: {e}")
    return false
  }

  true
}
