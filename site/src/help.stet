import widgets/dialog
import ./rules/fire { lump_catches_at, lump_heat, warmth_to_hatch }
import ./rules/nest { most_lumps }

pub view Help(on.close) {
  <dialog.Dialog class="book" aria-label="How to play" on.close={on.close()}>
    <h2 tabindex="-1" autofocus>"How to keep a phoenix"</h2>
    <p>
      <strong>"Teach it. "</strong>
      "A life is twelve visits. On each, choose a lesson and tie it to one of the three things that "
      "are present. You can also practice a lesson that it knows, to tie that to a second thing."
    </p>
    <p>
      <strong>"Ask for tricks. "</strong>
      "That takes no visit. It goes through the steps in order, and hesitates at the first one that "
      "it doesn't know."
    </p>
    <p>
      <strong>"Let night fall. "</strong>
      "You can give up the visits that are left, and go on to the last night. It asks first, since "
      "they're gone for good. The nest has the keepsakes that hold a memory by then, heirlooms "
      "included, so night can't fall until those could hatch the egg without frankincense, whichever "
      "one you save. The fire, the wishes and the jar work as ever, the chick has twelve visits of "
      "its own, and the chronicle says how many a short life had."
    </p>
    <p>
      <strong>"Build its nest. "</strong>
      "The egg needs {warmth_to_hatch} warmth, so most of the keepsakes have to burn. Gaps stop the "
      "fire, and things that are slow to catch make a good wall. A nest that's too cool harms "
      "nothing, and you can rebuild it."
    </p>
    <p>
      <strong>"Raise it again. "</strong>
      "The chick remembers just what's tied to the keepsakes that were spared. Each of these "
      "heirlooms can take one more memory in every life, but every fire makes it easier to burn."
    </p>
    <p>
      <strong>"Grant wishes. "</strong>
      "The magpie, the moth and the owl each have four wishes, and ask for one at a time. A wish is "
      "granted when a chick hatches knowing every step of it, and teaching it afterward doesn't "
      "count. Choose one to mark its steps. The nest says what its fire would grant, and a wish "
      "that isn't granted just waits."
    </p>
    <p>
      <strong>"Burn frankincense. "</strong>
      "Each granted wish puts a lump in the jar. On the last night you can lay up to {most_lumps} "
      "in gaps, move them and put them back. A lump catches at {lump_catches_at} and gives "
      "{lump_heat} heat, but holds no memory, so you still have to spare a keepsake. It's used up "
      "only if it burns and the egg hatches."
    </p>
    <p>"Carry enough from life to life, and one day it can learn to call up the sun."</p>
    <footer><button on.click={on.close()}>"Close"</button></footer>
  </dialog.Dialog>
}
