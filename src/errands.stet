// A command that saves something is an errand. A wait for the disk can't be cut short, so each
// session has a second task for its errands, and its first is free to talk and to see a hang-up.
import tasks
import ./commands { Command }
import ./switchboard { Session }

// Later commands wait this long for an errand, so replies are in order unless the disk has stalled.
const longest_wait = 3s

const tray_changed = tasks.Notify.new()

// Each session has its own tray, which holds an errand until it's done.
pub shared port Errand = Tray { get, set }
pub data Tray { command: Command? = none }

fn Tray.get(self) -> Command? { @command }
fn Tray.set(edit self, take command: Command?) { @command = command }

// Returns false if the last errand isn't done yet.
pub fn hand_over(session: Session, command: Command) -> Bool {
  if Errand.get() is not none { return false }
  Errand.set(command)
  bell(session).wake_all()
  _ = bell(session).wait_until(longest_wait, () => Errand.get() is none)
  true
}

// Carries out errands one at a time, until it's canceled.
pub fn run(session: Session, carry_out: fn(Command)) {
  while bell(session).wait_for_item(() => Errand.get()) is :ok(command) {
    carry_out(command)
    Errand.set(none)
    bell(session).wake_all()
  }
}

fn bell(session: Session) -> tasks.Notify { tray_changed.derive(session.id) }
