// The reason that a whole command line is refused, before any site is expanded. It exits with 2.
pub data Refusal { message: Text }
