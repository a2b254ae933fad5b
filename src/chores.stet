// The work that time brings about, and not a command.
import shared_state
import tasks
import ./minutes
import ./switchboard { Live }

pub fn run() {
  while tasks.sleep(1s) is :woke {
    now = Clock.now()
    shared_state.change(Live, (board, tx) => board.open_windows(edit tx, minutes.of(now)))
  }
}
