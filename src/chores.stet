// The work that time brings about, and not a command.
import shared_state
import tasks
import server/rules
import server/saved_state
import ./actions
import ./diary { database, Diary }
import ./minutes
import ./plan { Plan }
import ./stopwatch
import ./switchboard { Live, Switchboard }

// Each chore has its own task, so that a slow disk doesn't hold up the line.
pub fn run(staff_plan: Plan) {
  _ = tasks.all(
    () => repeat(1s, watch_clock),
    () => repeat(1s, save_entries),
    () => repeat(1m, () => actions.update_holders(staff_plan)),
    () => repeat(1m, remove_expired_codes),
  )
}

// A chore that fails is tried again after its interval.
fn repeat<E: Copy + Shown>(interval: Duration, chore: concurrent fn() fails E) {
  while tasks.sleep(interval) is :woke {
    tasks.isolated(chore) catch e { Log.line("a chore failed: {e}") }
  }
}

fn watch_clock() {
  now = stopwatch.now()
  saved = database.state()
  shared_state.change(Live, (board, tx) => {
    board.open_windows(edit tx, minutes.of(now.date))
    board.end_silent_calls(edit tx, now.date, saved)
    board.end_unanswered_calls(edit tx, now)
  })
}

pub fn save_entries() {
  // The diary is told just what happened on the line, and that's only forgotten once it's on disk.
  claim before Diary.record_all(_, recorded, _) { Switchboard.unsaved_entries returned recorded }
  claim before Switchboard.mark_saved(_, forgotten) {
    (Switchboard.unsaved_entries returned forgotten) and (saved_state.Database.change returned _)
  }

  entries = shared_state.read(Live, board => board.unsaved_entries())
  if entries.is_empty() { return }
  database.change(rules.no_caller(), (saved, tx) => saved.record_all(entries, minutes.of(tx.now)))
  shared_state.change(Live, (board, _) => board.mark_saved(entries))
}

fn remove_expired_codes() {
  if database.state().expired_tickets(minutes.of(Clock.now())).is_empty() { return }
  database.change(rules.no_caller(), (saved, tx) => saved.remove_expired(minutes.of(tx.now)))
}
