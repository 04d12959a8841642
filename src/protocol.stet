// Parses a line into a request. README.md describes the protocol.
import time
import ./access { Role }
import ./scans { Action, Container, Event, Kind, Label, Name, Pair, Span, all_time }

// Why a request was turned down. The reply is `ERR` and the case's name.
pub type Refusal =
  | unknown_command
  | bad_arguments
  | bad_label
  | bad_time
  | does_not_fit  // The container isn't of a larger kind than the item.
  | not_a_container
  | future_time  // The scanner's clock must be wrong.
  | not_a_depot
  | never_scanned
  | too_many_scans  // The answer would take more reading than one query is allowed.

pub type Query =
  | trace(Label, Span)
  | position(Label, Moment)
  | missing(Label)
  | contents(Container, Moment)
  | short(Name, Span)

pub type Request = report(action: Action, time: Moment, event: Event) | ask(Query)

// Returns the role and the token, if the line is a LOGIN.
pub fn parse_login(line: [u8]) -> (Role, Text)? {
  ["LOGIN", role, token] = (try line.utf8()).words().list() else return none
  (try Role.from_name(role), token)
}

pub fn parse(line: [u8]) -> Request fails Refusal {
  text = line.utf8() else fail Refusal.unknown_command
  words = text.words().list()
  match words {
    ["LOAD" | "UNLOAD" | "EMPTY" | "SEEN", ..] => parse_report(:record, words)
    ["VOID", ..] => parse_report(:withdraw, words[1..])
    ["TRACE", label] => :ask(:trace(parse_label(label), all_time))
    ["TRACE", label, from, to] => :ask(:trace(parse_label(label), parse_span(from, to)))
    ["WHERE", label] => :ask(:position(parse_label(label), all_time.to))
    ["WHERE", label, at] => :ask(:position(parse_label(label), parse_time(at)))
    ["MISSING", label] => :ask(:missing(parse_label(label)))
    ["CONTENTS", container] => :ask(:contents(parse_container(container), all_time.to))
    ["CONTENTS", container, at] => :ask(:contents(parse_container(container), parse_time(at)))
    ["SHORT", depot, from, to] => {
      span = parse_span(from, to)
      :ask(:short(Name.of(depot) else fail Refusal.never_scanned, span))
    }
    ["TRACE" | "WHERE" | "MISSING" | "CONTENTS" | "SHORT", ..] => fail Refusal.bad_arguments
    else => fail Refusal.unknown_command
  }
}

fn parse_report(action: Action, words: [Str]) -> Request {
  match words {
    ["LOAD", at, item, into] => :report(action, parse_time(at), :load(parse_pair(item, into)))
    ["UNLOAD", at, item, from] => :report(action, parse_time(at), :unload(parse_pair(item, from)))
    ["EMPTY", at, container] => :report(action, parse_time(at), :empty(parse_container(container)))
    ["SEEN", at, label] => :report(action, parse_time(at), :seen(parse_label(label)))
    else => fail Refusal.bad_arguments
  }
}

fn parse_time(text: Str) -> Moment { time.parse(text) else fail Refusal.bad_time }

fn parse_span(from: Str, to: Str) -> Span {
  span = Span { from: parse_time(from), to: parse_time(to) }
  if span.from > span.to { fail Refusal.bad_time }
  span
}

fn parse_label(text: Str) -> Label {
  (kind, some(name)) = text.cut(':') else fail Refusal.bad_label
  Label {
    kind: Kind.from_name(kind) else fail Refusal.bad_label,
    name: Name.of(name) else fail Refusal.bad_label,
  }
}

fn parse_container(text: Str) -> Container {
  Container.of(parse_label(text)) else fail Refusal.not_a_container
}

fn parse_pair(item_text: Str, container_text: Str) -> Pair {
  item = parse_label(item_text)
  container = parse_label(container_text)
  if not item.fits_in(container) { fail Refusal.does_not_fit }
  Pair { item, container }
}
