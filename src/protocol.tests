const noon = "2027-02-01T12:00:00Z"

test "each kind of scan reads back as it's shown" {
  words = each("LOAD parcel:P bag:B", "UNLOAD bag:B truck:T-1", "EMPTY cage:c_1.2", "SEEN parcel:P")
  (command, labels) = words.cut(' ')
  expect parse("{command} {noon} {labels else ""}") is :report(_, event) and "{event}" == words
}

test "a thing can only be loaded into a larger kind" {
  kinds = ["parcel", "bag", "cage", "truck"]
  (inner, outer) = (each(0..4), each(0..4))
  line = "{each("LOAD", "UNLOAD")} {noon} {kinds[inner]}:X {kinds[outer]}:{each("X", "Y")}"
  if inner < outer { expect parse(line) succeeds } else { expect parse(line) fails :does_not_fit }
}

expect parse("EMPTY {noon} parcel:P") fails :not_a_container
expect parse("LOAD {noon} parcel:P") fails :bad_arguments
expect parse("") fails :unknown_command
expect parse([0xff, ' ', 'a']) fails :unknown_command
