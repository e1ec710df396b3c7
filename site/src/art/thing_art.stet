// A drawing of anything that can lie in the nest.
import ../rules/fire { Thing }
import ./frankincense_art { LumpArt }
import ./keepsake_art { KeepsakeArt }

// A thing by itself, for use outside an `<svg>`.
pub view ThingIcon(thing: Thing) {
  <svg
    class="thing-icon"
    class.keepsake={thing != :lump}
    data-keepsake={if thing is :keepsake(keepsake) { some(keepsake.name) } else { none }}
    viewBox="-32 -32 64 64"
    aria-hidden="true"
  >
    <ThingArt thing={thing}/>
  </svg>
}

pub view ThingArt(thing: Thing) {
  match thing {
    :keepsake(keepsake) => <KeepsakeArt keepsake={keepsake}/>
    :lump => <LumpArt/>
  }
}
