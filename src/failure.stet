// Why the command stopped. Each case has its own exit code, and holds the message for the user.
pub type Failure = bad_input(Text) | write_failed(Text)
