// Runs README.md's two handlers for an election that's over.

import ./readme_examples { past_election, run_office }

fn main() { run_office(past_election()) }
