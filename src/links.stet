// A link tells apps which final entry replaced a pending purchase that was removed.
import ./changes { Id }

pub data Link { pending: Id, final: Id }
