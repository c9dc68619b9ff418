// The shell command line that restarts one of a bench's programs.

pub type Hook = Text where not it.is_blank(), "can't be empty"
