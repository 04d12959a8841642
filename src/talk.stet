// Handles one connection. A scan or a VOID is acknowledged only once it's safely on disk.
import error
import net
import server/listener
import server/rules
import server/saved_state
import server/store
import ./access { Accounts, Caller }
import ./protocol { Query, Refusal }
import ./queries
import ./scans { Report, Scan }
import ./state { Receipt, State, database }

const max_line_size = 1_024
const max_batch_size = 1_000

// A scan from the far future would pass for a label's latest news until then.
const max_clock_lead = 1h

pub const options: listener.Options = listener.Options {
  idle_timeout: 10m,
  request_read_timeout: 30s,
  shutdown_timeout: 4s,
}

// What one line asks of the server, once it has been checked.
type Step = save(Report) | answer(Query) | refuse(Refusal)

pub fn handle_connection(edit connection: listener.Connection, accounts: Accounts) {
  caller = sign_in(edit connection, accounts) else return
  loop {
    connection.mark_idle()  // A shutdown doesn't wait for a connection that is between requests.
    steps = read_batch(edit connection, caller)
    replies = run_batch(steps) catch e {
      Log.line("the store failed: {e}")
      return connection.send("ERR unavailable\n")
    }

    connection.send(replies)
  }
}

pub fn send_goodbye(socket: net.Conn, reason: listener.EndReason) {
  match reason {
    :full => _ = Net.write(socket, "ERR unavailable\n")
    :too_long => _ = Net.write(socket, "ERR line_too_long\n")
    :draining | :idle | :stopped(_) | :closed | :aborted => {}
  }
}

// Reads and answers the first line. Returns none unless it's a LOGIN with a good token.
fn sign_in(edit connection: listener.Connection, accounts: Accounts) -> Caller? {
  connection.mark_idle()
  (role, token) = protocol.parse_login(connection.read_line(max_line_size)) else {
    connection.send("ERR login_first\n")
    return none
  }

  outcome = accounts.sign_in(connection.socket, role, token)
  connection.send(match outcome {
    :valid(caller) => "OK {caller.name}\n"
    :invalid => "ERR bad_token\n"
    :try_later => "ERR unavailable\n"
  })

  if outcome is :valid(caller) { caller } else { none }
}

// Waits for one line, and adds those that have already arrived behind it, so that a depot's backlog
// doesn't cost a write to the disk for each scan. A query ends the batch, so that it sees the
// reports before it and none after it.
fn read_batch(edit connection: listener.Connection, caller: Caller) -> List<Step> {
  var steps = List<Step>()
  loop {
    line = connection.read_line(max_line_size)
    step = check_line(caller, line, Clock.now()) catch reason { Step.refuse(reason) }
    steps.push(step)
    has_more = connection.buffered().first_items(max_line_size).has('\n')
    if step is :answer(_) or not has_more or steps.size == max_batch_size { return steps }
  }
}

fn check_line(caller: Caller, line: [u8], now: Moment) -> Step fails Refusal {
  // Only a depot's scan or VOID is saved, under its own name, and it's only refused for a clock
  // that's over an hour ahead.
  claim if protocol.parse(line) returns request and request is :report(action, time, event) {
    if caller.role is :depot and time - now <= 1h {
      succeeds
        and result == :save(Report { action, scan: Scan { time, depot: caller.name, event } })
    } else {
      fails
    }
  }

  claim if succeeds and result is :save(_) { protocol.parse(line) is :report(_, _, _) }

  match protocol.parse(line) {
    :ask(query) => :answer(query)
    :report(action, time, event) => {
      if caller.role is not :depot { fail Refusal.not_a_depot }
      if time > now + max_clock_lead { fail Refusal.future_time }
      :save(Report { action, scan: Scan { time, depot: caller.name, event } })
    }
  }
}

// Returns a reply for each step.
fn run_batch(steps: [Step]) -> Text fails error.Error {
  // There's no reply unless every report in the batch went to the store, with no others, and that
  // succeeded.
  claim if succeeds {
    any save(reports) returned _ {
      (every step in steps { step is not :save(report) or reports.has(report) })
        and every report in reports { steps.has(:save(report)) }
    }
  }

  receipts = save(steps.filter_map(step => if step is :save(report) { report } else { none }))
  var replies = "", saved = 0
  for step in steps {
    match step {
      :save(_) => {
        replies.add("OK {receipts[saved].name}")
        saved += 1
      }
      :answer(query) => replies.add(answer(query))
      :refuse(reason) => replies.add("ERR {reason.name}")
    }

    replies.push('\n')
  }

  replies
}

fn save(reports: [Report]) -> List<Receipt> {
  claim if succeeds and not reports.is_empty() {
    any saved_state.Database<State>.change<List<Receipt>>(_, _) returned receipts {
      receipts == result
    }
  }

  // That change applied these very reports, and its receipts are theirs.
  claim if succeeds and not reports.is_empty() {
    any State.apply_all(_, given) returned receipts { given == reports and receipts == result }
  }

  if reports.is_empty() { return [] }
  database.change(rules.no_caller(), (state, _) => state.apply_all(reports))
}

fn answer(query: Query) -> Text {
  store.read_state(database.state(), state => queries.answer(state, query) catch reason {
    "ERR {reason.name}"
  })
}
