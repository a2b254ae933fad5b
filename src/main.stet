// TOKENS=NAME:TOKEN,… frontdesk --listen HOST:PORT --plan FILE [--data DIR] [--windows-per-hour N]
//
// A waiting line that lets callers hang up and keep their place. README.md has the protocol.
import cli
import io
import net
import system
import tasks
import zone
import server/config
import server/listener
import server/saved_state
import ./actions
import ./chores
import ./diary { database }
import ./outlook
import ./plan { Plan }
import ./quotas
import ./switchboard { Live, Switchboard }
import ./talk

// There's no other way to get a window than the one that's proved to keep to the plan.
claim never uses diary.Diary.book except [outlook.book_window]

// Nor is there another way to be taken for a returner or a receptionist, or to give a command.
claim never uses Switchboard.come_back except [actions.come_back]
claim never uses Switchboard.sign_in except [talk.open_session]
claim never uses actions.run except [talk.obey]

// Only a CANCEL, or what has happened on the line, can use up a code or keep a window.
claim never uses diary.Diary.cancel except [actions.cancel]
claim never uses Switchboard.dismiss_canceler except [actions.cancel]
claim never uses actions.cancel except [actions.cancel_by_code, actions.run]
claim never uses diary.Diary.record_all except [chores.save_entries]
claim never uses Switchboard.mark_saved except [chores.save_entries]

data Options is cli.Cli {
  listen: net.Address,  // where callers and receptionists connect
  plan: cli.File,  // the staffing plan, in the time zone that TZ names
  data: cli.File?,  // the folder for what's saved (data by default)
  windows_per_hour: quotas.WindowsPerHour = 30,  // how many one address may ask for
}

fn read_plan(path: Path, tokens: config.Tokens) -> Plan {
  local_zone = zone.local(system.time_zone())
  plan.parse(io.read_text(path), tokens.names(), local_zone) catch plan.BadPlan(problem) {
    fail config.exit_error(2, "{problem}")
  }
}

fn serve(address: net.Address, setup: talk.Setup) {
  has_listened = listener.serve(
    address.host,
    address.port,
    talk.options,
    port => Console.line("listening on {address.line_with_port(port)}"),
    connection => talk.handle_connection(edit connection, setup),
    (socket, reason) => talk.send_goodbye(socket, setup.plan.zone, reason),
    background: () => chores.run(setup.plan),
  )
  if not has_listened { tasks.quit(1) }
  chores.save_entries() catch e { Log.line("can't save the last calls: {e}") }
}

// The exit code is 2 for a bad option or a mistake in the plan, 3 if the data is in use, 4 if it's
// damaged, and 1 for any other failure.
fn main() {
  system.private_file_modes()  // so that this machine's other users can't read what it saves
  options = cli.read<Options>("frontdesk")
  tokens = config.tokens_from_env("TOKENS")
  setup = talk.Setup {
    plan: read_plan(options.plan.path(), tokens),
    tokens,
    windows_per_hour: options.windows_per_hour,
  }

  with saved_state.Store = database.open_in(options.data?.path() else "data") {
    with Live = switchboard.new(database.state().last_ticket()) {
      database.upkeep().run(() => serve(options.listen, setup))
    }
  }
}
