// Handles one connection: it learns who is there, and then passes on their commands and notices.
import net
import shared_state
import tasks
import zone { Zone }
import server/auth_throttle
import server/config
import server/listener
import ./actions
import ./commands { Command }
import ./errands { Errand }
import ./notices { Notice, Refusal }
import ./plan { Plan }
import ./quotas
import ./switchboard { Live, Session, Switchboard }

const max_line_size = 4_096

pub const options: listener.Options = listener.Options {
  read_timeout: 5m,
  shutdown_timeout: 4s,
  files_per_connection: 0,
}

pub data Setup { plan: Plan, tokens: config.Tokens, windows_per_hour: quotas.WindowsPerHour }

// However a connection ends, even in a panic, this takes its party out of the line.
unique type Presence { session: Session } cleanup actions.hang_up(session)

pub fn handle_connection(edit connection: listener.Connection, setup: Setup) {
  send(edit connection, setup.plan.zone, :hello)
  connection.mark_idle()
  first = commands.parse(connection.read_line(max_line_size))

  if first is some(:cancel_code(code)) {
    return send(edit connection, setup.plan.zone, actions.cancel_by_code(code))
  }

  // A refusal here closes the connection, since the client may be speaking another protocol.
  session = open_session(connection, first, setup.tokens) catch refusal {
    return send(edit connection, setup.plan.zone, :refused(refusal))
  }

  var presence: Presence? = Presence { session }
  connection.idle_timeout = forever  // Someone on hold has nothing to say.
  if session.party is :caller(ticket) { actions.greet(setup.plan, ticket) }
  quota = quotas.Quota { source: connection.source(), windows_per_hour: setup.windows_per_hour }
  with Errand = errands.Tray {} {
    // `converse` takes the presence, so the party leaves the line without waiting for an errand.
    tasks.cancel_when(
      () => converse(edit connection, setup, quota, presence.take() else panic("it's taken once")),
      () => errands.run(session, command => obey(setup.plan, quota, session, command)),
    )
  }
}

fn open_session(
  connection: listener.Connection,
  first: Command?,
  tokens: config.Tokens,
) -> Session {
  claim before actions.sign_in(name) {
    any auth_throttle.verify_token_text(_, _, _) returned :valid(owner) { name == owner }
  }

  match first {
    some(:call) => actions.call(options.effective_max_connections())
    some(:come_back(code)) => actions.come_back(code)
    some(:staff(token)) => match auth_throttle.verify_token_text(connection.socket, token, tokens) {
      :valid(name) => actions.sign_in(name)
      :invalid => fail Refusal.bad_token
      :try_later => fail Refusal.try_later
    }
    else => fail Refusal.bad_command
  }
}

fn converse(
  edit connection: listener.Connection,
  setup: Setup,
  quota: quotas.Quota,
  take presence: Presence,
) {
  claim before obey(_, _, sender, _) { sender == presence.session }
  claim before Switchboard.collect_notices(_, reader) { reader == presence.session }

  // Any wait for input is one that a notice ends.
  claim never uses network.io except [listener.Connection.read_line_or, listener.Connection.send]

  session = presence.session
  var is_too_long = false  // set while the rest of such a line is still to come
  loop {
    for notice in shared_state.change(Live, (board, _) => board.collect_notices(session)) {
      send(edit connection, setup.plan.zone, notice)
      if notice is :goodbye(_) { return }
    }

    connection.mark_idle()
    arrival = connection.read_line_or(
      max_line_size,
      session.bell(),
      () => shared_state.read(Live, board => board.has_notices(session)),
    ) catch :too_long {
      connection.skip(max_line_size)
      is_too_long = true
      continue
    }

    line = arrival else continue
    if is_too_long {
      is_too_long = false
      send(edit connection, setup.plan.zone, :refused(:too_long))
      continue
    }

    match commands.parse(line) {
      some(command) if command.saves() => if not errands.hand_over(session, command) {
        send(edit connection, setup.plan.zone, actions.refusal_while_saving(session.party, command))
      }
      command => obey(setup.plan, quota, session, command)
    }
  }
}

fn obey(staff_plan: Plan, quota: quotas.Quota, session: Session, command: Command?) {
  // A command is only carried out if its connection is still the party's own.
  claim before actions.run(_, _, party, _) {
    party == session.party and actions.is_current(session) returned true
  }

  if actions.is_current(session) { actions.run(staff_plan, quota, session.party, command) }
}

fn send(edit connection: listener.Connection, local_zone: Zone, notice: Notice) {
  connection.send("{notice.line(local_zone)}\n")
}

pub fn send_goodbye(socket: net.Conn, local_zone: Zone, reason: listener.EndReason) {
  notice: Notice = match reason {
    :full => :goodbye(:full)
    :draining => :goodbye(:restarting)
    :too_long => :refused(:too_long)
    :idle | :stopped(_) | :closed | :aborted => return
  }

  _ = Net.write(socket, "{notice.line(local_zone)}\n")
}
