// The command that drives the library.

fn main() {}
