// The permissions to install that forgotten terminals still hold. Such a terminal may never check
// in to say that it's done, so its record has to be saved again when its permission ends.
import ./fleet { Fleet }

pub type ForgottenInstalls {
  pending: List<(Duration, Text)>,  // when each ends and whose it is, with the soonest last
}

// Terminals are only forgotten when the worker starts, so none is ever added.
pub fn ForgottenInstalls.of(fleet: Fleet) -> ForgottenInstalls {
  var installs = List<(Duration, Text)>()
  for id, terminal in fleet.terminals {
    if terminal.is_forgotten and terminal.install is some(install) {
      installs.push((install.since + install.length, id))
    }
  }

  ForgottenInstalls { pending: installs.sorted().reversed() }
}

// Removes the permissions that have ended, and returns the terminals that held them.
pub fn ForgottenInstalls.expire(edit self, now: Duration) -> List<Text> {
  var ids = List<Text>()
  while @pending.last() is some((end, id)) and end <= now {
    ids.push(id)
    _ = @pending.pop()
  }

  ids
}
