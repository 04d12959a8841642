// Handles one connection. A scan is acknowledged only once it's safely on disk.
import error
import net
import server/listener
import server/rules
import server/store
import ./access { Accounts, Caller }
import ./protocol { Refusal }
import ./queries
import ./scans { Scan }
import ./state { database }

const max_line_size = 1_024

// A scan from the far future would pass for a label's latest news until then.
const max_clock_lead = 1h

pub const options: listener.Options = listener.Options {
  idle_timeout: 10m,
  request_read_timeout: 30s,
  shutdown_timeout: 4s,
}

pub fn handle_connection(edit connection: listener.Connection, accounts: Accounts) {
  caller = sign_in(edit connection, accounts) else return
  loop {
    connection.mark_idle()  // A shutdown doesn't wait for a connection that is between requests.
    line = connection.read_line(max_line_size)
    reply = respond(caller, line) catch e {
      match e {
        Refusal(reason) => "ERR {reason.name}"
        error.Error(failure) => {
          Log.line("the store failed: {failure}")
          return connection.send("ERR unavailable\n")
        }
      }
    }

    connection.send("{reply}\n")
  }
}

pub fn send_goodbye(socket: net.Conn, reason: listener.EndReason) {
  match reason {
    :full => _ = Net.write(socket, "ERR unavailable\n")
    :too_long => _ = Net.write(socket, "ERR line_too_long\n")
    :draining | :idle | :stopped(_) | :closed | :aborted => {}
  }
}

// Reads and answers the first line. Returns none unless it's a LOGIN with a good token.
fn sign_in(edit connection: listener.Connection, accounts: Accounts) -> Caller? {
  connection.mark_idle()
  (role, token) = protocol.parse_login(connection.read_line(max_line_size)) else {
    connection.send("ERR login_first\n")
    return none
  }

  outcome = accounts.sign_in(connection.socket, role, token)
  connection.send(match outcome {
    :valid(caller) => "OK {caller.name}\n"
    :invalid => "ERR bad_token\n"
    :try_later => "ERR unavailable\n"
  })

  if outcome is :valid(caller) { caller } else { none }
}

fn respond(caller: Caller, line: [u8]) -> Text {
  match protocol.parse(line) {
    :ask(query) => store.read_state(database.state(), state => queries.answer(state, query))
    :report(time, event) => {
      if caller.role is not :depot { fail Refusal.not_a_depot }
      if time > Clock.now() + max_clock_lead { fail Refusal.future_time }
      scan = Scan { time, depot: caller.name, event }
      "OK {database.change(rules.no_caller(), (state, _) => state.record(scan)).name}"
    }
  }
}
