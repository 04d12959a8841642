// These tests run the real main on a simulated network, disk and clock. That clock starts on
// 2027-03-01, just after 09:00.
import tasks
import server/scenarios { power_loss, run_command, set_disk_fault, start, wait, write_bytes }

with scenarios

fn token(name: Str) -> Text { "{name}-0123456789abcdef" }

fn with_server(scenario: fn()) {
  depots = ["LHR", "BHX", "MAN"].map(name => "{name}:{token(name)}").join(",")
  scenarios.run(
    main,
    settings: ["--listen", "127.0.0.1:8090", "DEPOTS={depots}", "TRACERS=ann:{token("ann")}"],
    scenario,
  )
}

// Sends lines on the named connection, which stays open, and returns the reply.
fn send(connection: Str, lines: Str) -> Text {
  write_bytes(connection, "{lines}\n", 10s).bytes().utf8_lossy().trim_end()
}

// Opens a connection, and signs in with the account that has the same name.
fn sign_in(name: Str, role: Str = "depot") {
  expect send(name, "LOGIN {role} {token(name)}") == "OK {name}"
}

const a_scan = "SEEN 2027-02-01T10:00:00Z parcel:P"

test "a scan is recorded once, and the same words from another depot are another scan" {
  with_server(() => {
    expect send("LHR", "LOGIN depot {token("LHR")}") == "OK LHR"
    expect send("LHR", a_scan) == "OK recorded"
    expect send("LHR", "SEEN 2027-02-01T11:00:00+01:00 parcel:P") == "OK duplicate"
    expect send("LHR", "SEEN 2027-02-01T10:00:00.000001Z parcel:P") == "OK recorded"
    sign_in("BHX")
    expect send("BHX", a_scan) == "OK recorded"
  })
}

test "a time's digits beyond the microsecond are dropped" {
  with_server(() => {
    sign_in("LHR")
    expect send("LHR", "SEEN 2026-05-04T10:00:00.0000011Z truck:T") == "OK recorded"
    expect send("LHR", "SEEN 2026-05-04T10:00:00.0000019Z truck:T") == "OK duplicate"
    expect send("LHR", "VOID SEEN 2026-05-04T10:00:00.000001Z truck:T") == "OK voided"
    expect send("LHR", "WHERE truck:T") == "ERR never_scanned"
  })
}

test "a caller who doesn't sign in is cut off, and nothing of theirs is recorded" {
  with_server(() => {
    for (first_line, refusal) in [(a_scan, "login_first"), ("LOGIN depot guess", "bad_token")] {
      reply = write_bytes(refusal, "{first_line}\n{a_scan}\n", 10s)
      expect reply.bytes().utf8_lossy() == "ERR {refusal}\n" and reply.is_closed()
    }

    sign_in("LHR")
    expect send("LHR", a_scan) == "OK recorded"
  })
}

test "a tracer can read scans, but can't send one or sign in as a depot" {
  with_server(() => {
    sign_in("ann", "tracer")
    expect send("ann", a_scan) == "ERR not_a_depot"
    expect send("pretender", "LOGIN depot {token("ann")}") == "ERR bad_token"
    expect send("ann", "TRACE parcel:P") == "ERR never_scanned"

    sign_in("LHR")
    expect send("LHR", a_scan) == "OK recorded"
    expect send("ann", "TRACE parcel:P") == "OK 1\n2027-02-01T10:00:00.000Z LHR seen SEEN parcel:P"
  })
}

test "the server doesn't start with a bad name, or a token that's both a depot's and a tracer's" {
  (tracer, complaint) =
    each(("a/b:{token("ann")}", "a name in"), ("ann:{token("LHR")}", "share a token"))
  settings: List<Text> = ["DEPOTS=LHR:{token("LHR")}", "TRACERS={tracer}"]
  scenarios.run(main, autostart: false, settings: settings.map(each => each[..]), () => {
    outcome = run_command("--listen 127.0.0.1:8090")
    expect outcome.exit_code == 2 and outcome.stderr.contains(complaint)
  })
}

test "a connection is closed after ten silent minutes, and not before" {
  with_server(() => {
    sign_in("LHR")
    wait(9m + 50s)
    expect send("LHR", a_scan) == "OK recorded"
    wait(10m + 10s)
    expect write_bytes("LHR", "", 1s).is_closed()
  })
}

test "a bad line is refused, and the depot carries on" {
  with_server(() => {
    sign_in("LHR")
    expect send("LHR", "HELLO") == "ERR unknown_command"
    expect send("LHR", "SEEN parcel:P") == "ERR bad_arguments"
    expect send("LHR", "SEEN noon parcel:P") == "ERR bad_time"
    for label in ["P", "van:V", "parcel:", "parcel:a/b", "parcel:{"x".repeat(65)}"] {
      expect send("LHR", "SEEN 2027-02-01T10:00:00Z {label}") == "ERR bad_label"
    }

    expect send("LHR", "SEEN 2027-03-01T10:30:00Z parcel:P") == "ERR future_time"
    expect send("LHR", "SEEN 2027-03-01T09:30:00Z parcel:P") == "OK recorded"
    expect send("LHR", "x".repeat(2_000)) == "ERR line_too_long"
  })
}

test "lines that are sent together are answered in order, and a query sees only what came before" {
  with_server(() => {
    sign_in("LHR")
    lines = [
      a_scan,
      "HELLO",
      a_scan,
      "WHERE parcel:P",
      "SEEN 2027-02-01T11:00:00Z parcel:P",
      "x".repeat(2_000),
    ]
    expect send("LHR", lines.join("\n")) == """
      OK recorded
      ERR unknown_command
      OK duplicate
      OK 1
      2027-02-01T10:00:00.000Z LHR seen SEEN parcel:P
      OK recorded
      ERR line_too_long
      """
  })
}

test "a scan that can't be saved isn't acknowledged" {
  with_server(() => {
    sign_in("LHR")
    set_disk_fault(:full)
    expect send("LHR", a_scan) == "ERR unavailable"
  })
}

test "an acknowledged scan survives a power failure" {
  with_server(() => {
    sign_in("LHR")
    expect send("LHR", a_scan) == "OK recorded"
    power_loss()
    start([])
    expect send("again", "LOGIN depot {token("LHR")}\n{a_scan}") == "OK LHR\nOK duplicate"
  })
}

test "a depot and a tracer get the same lists, before and after a restart" {
  with_server(() => {
    sign_in("LHR")
    sign_in("BHX")
    expect send("LHR", "LOAD 2027-02-01T08:00:00Z parcel:P cage:C") == "OK recorded"
    expect send("LHR", "LOAD 2027-02-01T08:20:00Z cage:C truck:T") == "OK recorded"
    expect send("BHX", "EMPTY 2027-02-01T10:30:00Z truck:T") == "OK recorded"

    questions = "CONTENTS cage:C\nSHORT BHX 2027-02-01T00:00:00Z 2027-02-01T23:00:00Z"
    evidence = "2027-02-01T10:30:00.000Z BHX"
    lists = """
      OK 1
      parcel:P in cage:C since 2027-02-01T08:00:00.000Z LHR
      OK 1
      cage:C {evidence} left truck:T emptied by {evidence} EMPTY truck:T parcels 1
      """
    expect send("BHX", questions) == lists
    power_loss()
    start([])
    sign_in("ann", "tracer")
    expect send("ann", questions) == lists
  })
}

test "a scan with the longest names is saved, and is the same after a restart" {
  name = "n".repeat(64)
  scan = "UNLOAD 2027-02-01T10:00:00.000001Z parcel:{name} truck:{name}"
  with_server(() => {
    start(["DEPOTS={name}:{token("long")}"])
    expect send("first", "LOGIN depot {token("long")}\n{scan}") == "OK {name}\nOK recorded"
    power_loss()
    start([])
    expect send("again", "LOGIN depot {token("long")}\n{scan}\nTRACE truck:{name}") == """
      OK {name}
      OK duplicate
      OK 1
      2027-02-01T10:00:00.000001Z {name} seen UNLOAD parcel:{name} truck:{name}
      """
  })
}

test "when three scanners send one scan at once, it's recorded once" {
  with_server(() => {
    for i in 0..3 {
      expect send("scanner-{i}", "LOGIN depot {token("LHR")}") == "OK LHR"
    }

    replies = simulate(only: [], () => tasks.map_index(3, i => send("scanner-{i}", a_scan)))
    expect replies.sorted() == ["OK duplicate", "OK duplicate", "OK recorded"]
  })
}

test "when depots report and a tracer asks at once, the tracer sees a state that really existed" {
  with_server(() => {
    for depot in ["LHR", "BHX"] { sign_in(depot) }
    sign_in("ann", "tracer")
    expect send("LHR", "LOAD 2027-02-01T10:00:00Z parcel:P bag:B") == "OK recorded"
    (loading, sighting, position) = simulate(
      only: [],
      () => tasks.all(
        () => send("LHR", "LOAD 2027-02-01T10:10:00Z bag:B truck:T"),
        () => send("BHX", "SEEN 2027-02-01T12:00:00Z truck:T"),
        () => send("ann", "WHERE parcel:P"),
      ),
    )

    in_bag = "OK 2\n2027-02-01T10:00:00.000Z LHR seen LOAD parcel:P bag:B\nin bag:B"
    on_truck = "OK 3\n2027-02-01T10:10:00.000Z LHR assumed LOAD bag:B truck:T\nin bag:B\nin truck:T"
    arrived = "OK 3\n2027-02-01T12:00:00.000Z BHX assumed SEEN truck:T\nin bag:B\nin truck:T"
    expect loading == "OK recorded" and sighting == "OK recorded"
    expect [in_bag, on_truck, arrived].has(position)
    expect send("ann", "WHERE parcel:P") == arrived
  })
}

const the_loadings = """
  LOAD 2027-02-01T08:00:00Z parcel:P bag:B
  LOAD 2027-02-01T08:10:00Z bag:B truck:T
  """
const the_arrival = "SEEN 2027-02-01T10:00:00Z truck:T"

fn ship_a_bag() {
  for depot in ["LHR", "BHX"] { sign_in(depot) }
  expect send("LHR", the_loadings) == "OK recorded\nOK recorded"
  expect send("BHX", the_arrival) == "OK recorded"
}

test "a wrong scan is put right on the spot, without waiting for replies" {
  with_server(() => {
    ship_a_bag()
    loading = "LOAD 2027-02-01T08:01:00Z parcel:Q"
    expect send("LHR", "{loading} bag:W\nVOID {loading} bag:W\n{loading} bag:B")
      == "OK recorded\nOK voided\nOK recorded"
    expect send("LHR", "WHERE parcel:Q")
      == "OK 3\n2027-02-01T10:00:00.000Z BHX assumed SEEN truck:T\nin bag:B\nin truck:T"
    expect send("LHR", "CONTENTS bag:W") == "ERR never_scanned"
  })
}

test "a VOID that's refused, or is another depot's, withdraws nothing" {
  with_server(() => {
    ship_a_bag()
    sign_in("ann", "tracer")
    expect send("ann", "VOID {the_arrival}") == "ERR not_a_depot"
    for rest in ["", " WHERE truck:T", " VOID {the_arrival}", " SEEN 2027-02-01T10:00:00Z"] {
      expect send("BHX", "VOID{rest}") == "ERR bad_arguments"
    }

    expect send("BHX", "VOID SEEN noon truck:T") == "ERR bad_time"
    expect send("BHX", "VOID LOAD 2027-02-01T10:00:00Z truck:T bag:B") == "ERR does_not_fit"
    expect send("BHX", "VOID SEEN 2027-03-01T10:30:00Z truck:T") == "ERR future_time"
    expect send("LHR", "VOID {the_arrival}") == "OK voided"
    expect send("ann", "TRACE truck:T") == """
      OK 2
      2027-02-01T08:10:00.000Z LHR seen LOAD bag:B truck:T
      2027-02-01T10:00:00.000Z BHX seen SEEN truck:T
      """
  })
}

const a_loading = "LOAD 2027-02-01T10:00:00Z parcel:P bag:B"

fn check_loading_is_whole_or_absent(reply: Str) {
  wait(10s)  // A write to a slow disk goes on after its connection has been reset.
  sign_in("ann", "tracer")
  trace = send("ann", "TRACE parcel:P")
  was_kept = trace == "OK 1\n2027-02-01T10:00:00.000Z LHR seen LOAD parcel:P bag:B"
  expect was_kept or (trace == "ERR never_scanned" and reply != "OK recorded")
  expect send("ann", "TRACE bag:B") == trace

  receipt = if was_kept { "duplicate" } else { "recorded" }
  expect send("again", "LOGIN depot {token("LHR")}\n{a_loading}") == "OK LHR\nOK {receipt}"
}

// This runs many times, with a crash, a power loss or a bad disk at each write and sync in turn.
test "whatever fails, a scan is kept for both its labels or neither, and can be sent again" {
  with_server(() => {
    sign_in("LHR")
    check_loading_is_whole_or_absent(simulate(() => send("LHR", a_loading)))
  })
}

test "a scan is kept whole if its connection is reset while the disk is slow" {
  faults = "random_fault(step, 1), random_fault(step, 2), random_fault(step, 5), order(4053817472), dice(208148)"
  with_server(() => {
    sign_in("LHR")
    check_loading_is_whole_or_absent(simulate(replay: faults, () => send("LHR", a_loading)))
  })
}

test "whatever fails while depots send backlogs at once, no acknowledged scan is lost" {
  with_server(() => {
    depots = ["LHR", "BHX"]
    for depot in depots { sign_in(depot) }
    backlog = ["P", "Q"].map(name => "LOAD 2027-02-01T10:00:00Z parcel:{name} bag:B").join("\n")
    replies = simulate(() => tasks.map(depots, depot => send(depot, backlog)))

    power_loss()
    start([])
    for i, depot in depots {
      receipts = send("{depot} again", "LOGIN depot {token(depot)}\n{backlog}").lines()
      for n, reply in replies[i].lines() {
        if reply.starts_with("OK") {
          expect reply == "OK recorded" and receipts[n + 1] == "OK duplicate"
        }
      }
    }

    sign_in("ann", "tracer")
    expect send("ann", "TRACE bag:B").starts_with("OK 4\n")
  })
}

test "whatever fails while a scan is sent twice at once, it isn't called a duplicate and then lost" {
  with_server(() => {
    for i in 0..2 {
      expect send("scanner-{i}", "LOGIN depot {token("LHR")}") == "OK LHR"
    }

    replies = simulate(() => tasks.map_index(2, i => send("scanner-{i}", a_scan)))
    expect replies.count(reply => reply == "OK recorded") <= 1

    power_loss()
    start([])
    receipt = send("again", "LOGIN depot {token("LHR")}\n{a_scan}")
    if replies.any(reply => reply.starts_with("OK")) { expect receipt == "OK LHR\nOK duplicate" }
  })
}

test "when a scan and its VOID are each sent twice at once, the scan ends up withdrawn" {
  with_server(() => {
    for i in 0..4 {
      expect send("scanner-{i}", "LOGIN depot {token("LHR")}") == "OK LHR"
    }

    lines: List<Text> = [a_loading, "VOID {a_loading}"]
    replies = simulate(only: [], () => tasks.map_index(4, i => send("scanner-{i}", lines[i % 2])))
    expect [replies[0], replies[2]].sorted() == ["OK duplicate", "OK recorded"]
    expect [replies[1], replies[3]].sorted() == ["OK duplicate", "OK voided"]
    expect send("scanner-0", "TRACE bag:B") == "ERR never_scanned"
  })
}

test "whatever fails, a scan is withdrawn for both its labels or neither, and an OK is for good" {
  with_server(() => {
    sign_in("LHR")
    expect send("LHR", a_loading) == "OK recorded"
    reply = simulate(() => send("LHR", "VOID {a_loading}"))

    power_loss()
    start([])
    expect send("again", "LOGIN depot {token("LHR")}\n{a_loading}") == "OK LHR\nOK duplicate"
    trace = send("again", "TRACE parcel:P")
    is_withdrawn = trace == "ERR never_scanned"
    is_kept = trace == "OK 1\n2027-02-01T10:00:00.000Z LHR seen LOAD parcel:P bag:B"
    expect is_withdrawn or (is_kept and not reply.starts_with("OK"))
    expect send("again", "TRACE bag:B") == trace
    expect send("again", "VOID {a_loading}")
      == if is_withdrawn { "OK duplicate" } else { "OK voided" }
  })
}
