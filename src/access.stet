// Who is calling. A scan's depot is the one that signed in, so no depot can speak for another.
import net
import server/auth_throttle
import server/config
import ./scans { Name }

pub type Role = depot | tracer

// Other modules can't make one, so a Caller has always shown a token.
pub type Caller { pub readonly role: Role, pub readonly name: Name }

pub type Accounts { depots: config.Tokens, tracers: config.Tokens }

pub fn accounts_from_env() -> Accounts {
  depots = config.tokens_from_env("DEPOTS")
  tracers = config.tokens_from_env("TRACERS")
  if (depots.names() + tracers.names()).any(name => Name.of(name) is none) {
    fail config.exit_error(2, "a name in DEPOTS or TRACERS isn't 1 to 64 of A-Z a-z 0-9 - _ .")
  }

  if depots.overlaps(tracers) {
    fail config.exit_error(2, "DEPOTS and TRACERS share a token")
  }

  Accounts { depots, tracers }
}

pub fn Accounts.sign_in(
  self,
  socket: net.Conn,
  role: Role,
  token: Str,
) -> auth_throttle.Outcome<Caller> {
  tokens = match role {
    :depot => @depots
    :tracer => @tracers
  }

  match auth_throttle.verify_token_text(socket, token, tokens) {
    :valid(name) => :valid(Caller { role, name: Name.of(name) else panic("checked at startup") })
    :invalid => :invalid
    :try_later => :try_later
  }
}
