// A failure that's only a message for the operator.
import error
import system

pub fn of(message: Str) -> error.Error { error.other(system.unquoted_line(message)) }
