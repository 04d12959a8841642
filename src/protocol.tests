const noon = "2027-02-01T12:00:00Z"

test "each kind of scan reads back as it's shown" {
  words = each("LOAD parcel:P bag:B", "UNLOAD bag:B truck:T-1", "EMPTY cage:c_1.2", "SEEN parcel:P")
  (command, labels) = words.cut(' ')
  line = "{command} {noon} {labels else ""}"
  expect parse(line) is :report(:record, time, event)
    and "{event}" == words
    and parse("VOID {line}") == :report(:withdraw, time, event)
}

test "what follows VOID is refused as a scan is, and has to begin with a scan's verb" {
  (rest, refusal) = each(
    ("", Refusal.bad_arguments),
    ("WHERE truck:T", :bad_arguments),
    ("HELLO", :bad_arguments),
    ("VOID SEEN {noon} truck:T", :bad_arguments),
    ("SEEN {noon}", :bad_arguments),
    ("SEEN {noon} truck:T LHR", :bad_arguments),
    ("SEEN noon truck:T", :bad_time),
    ("SEEN {noon} van:V", :bad_label),
    ("LOAD {noon} truck:T bag:B", :does_not_fit),
    ("EMPTY {noon} parcel:P", :not_a_container),
  )
  _ = parse("VOID {rest}") catch reason {
    expect reason == refusal
    return
  }

  panic("it wasn't refused")
}

test "a thing can only be loaded into a larger kind" {
  kinds = ["parcel", "bag", "cage", "truck"]
  (inner, outer) = (each(0..4), each(0..4))
  line = "{each("LOAD", "UNLOAD")} {noon} {kinds[inner]}:X {kinds[outer]}:{each("X", "Y")}"
  if inner < outer { expect parse(line) succeeds } else { expect parse(line) fails :does_not_fit }
}

expect parse("EMPTY {noon} parcel:P") fails :not_a_container
expect parse("LOAD {noon} parcel:P") fails :bad_arguments
expect parse("") fails :unknown_command
expect parse([0xff, ' ', 'a']) fails :unknown_command
