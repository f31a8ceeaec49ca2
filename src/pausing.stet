// A long job, such as hashing or checking a file, shares its core with requests and other jobs.
import error
import tasks

// Lets other work run. It fails if the job has been stopped, as when the server is stopping.
pub fn pause() {
  if not tasks.yield_now() { fail error.unavailable("the work was stopped") }
}
