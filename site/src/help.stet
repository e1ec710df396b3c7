import widgets/dialog
import ./rules/fire { warmth_to_hatch }

pub view Help(on.close) {
  <dialog.Dialog class="book" aria-label="How to play" on.close={on.close()}>
    <h2 tabindex="-1" autofocus>"How to keep a phoenix"</h2>
    <p>
      <strong>"Teach it. "</strong>
      "A life is twelve visits. On each, choose a lesson and tie it to one of the three things that "
      "are present. You can also practice a lesson that it knows, to tie that to a second thing."
    </p>
    <p>
      <strong>"Ask for tricks. "</strong>
      "That takes no visit. It goes through the steps in order, and hesitates at the first one that "
      "it doesn't know."
    </p>
    <p>
      <strong>"Build its nest. "</strong>
      "The egg needs {warmth_to_hatch} warmth, so most of the keepsakes have to burn. Gaps stop the "
      "fire, and things that are slow to catch make a good wall. A nest that's too cool harms "
      "nothing, and you can rebuild it."
    </p>
    <p>
      <strong>"Raise it again. "</strong>
      "The chick remembers just what's tied to the keepsakes that were spared. Each of these "
      "heirlooms can take one more memory in every life, but every fire makes it easier to burn."
    </p>
    <p>"Carry enough from life to life, and one day it can learn to call up the sun."</p>
    <footer><button on.click={on.close()}>"Close"</button></footer>
  </dialog.Dialog>
}
