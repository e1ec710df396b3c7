// The phoenix that's saved in the browser.
import storage
import ./rules/phoenix { Phoenix }

var first_seed = new_seed()

live saved = storage.slot("phoenix", Phoenix(@first_seed))

pub live bird = @saved.value

fn new_seed() -> Int { Random.below(1_000_000_000) }
