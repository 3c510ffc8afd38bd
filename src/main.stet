import ./vision

fn main() {}
