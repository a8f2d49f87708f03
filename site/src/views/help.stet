// How to play.
import icons { Icon }
import widgets/dialog
import widgets/shortcuts
import ../play/command

pub view HelpButton() {
  var is_open = false

  <button
    class="ghost icon"
    aria-label="How to play"
    data-tip="How to play"
    on.click={@is_open = true}
  >
    <Icon name={icons.circle_question_mark}/>
  </button>
  if @is_open {
    <dialog.Dialog class="dark" aria-label="How to play" on.close={@is_open = false}>
      // Otherwise the button would get the focus, and a small window would open at the end.
      <h2 tabindex="-1" autofocus>"How to play"</h2>
      <p>
        "Light every street. No lamp can light its own back, so each needs another to watch it."
      </p>
      <ul>
        <li>
          <b>"Tap an empty pole"</b> " to hang the next lamp, or drag a lamp there from the tray."
        </li>
        <li>
          <b>"Drag a beam"</b>
          " to swing it. A tap in the dark swings the chosen lamp to that spot."
        </li>
        <li>
          <b>"Drag a lamp"</b> " to another pole to move it, or off the district to take it down."
        </li>
        <li>
          <b>"Blue rings"</b>
          " point out each dark patch. One paving stone by itself is forgiven, but two that touch aren't."
        </li>
        <li>
          <b>"Look closer"</b>
          ", or Z, magnifies the smallest patch three times, and you can play on there. "
          "A blue mark at the edge points to each patch that's out of view, with a count if several lie that way. "
          "Looking closer never costs a star. Press it again for the whole district, which Hint and a win also bring back. "
          "A lamp that's carried out of the close view returns to where it was."
        </li>
        <li>
          <b>"Hint"</b>
          " first says whether turning can win from your poles, if every lamp is hung. "
          "Each hint after that chalks up one step toward a win near your own lamps: poles first, then aims. "
          "A step's chalk goes once it's done. Turning lamps keeps the hints, "
          "but taking one down, or hanging it where they don't lead, starts them afresh."
        </li>
        <li>
          <b>"A star"</b>
          " goes on the map for each district that you first win with no hint, not even the one about your poles. "
          "Undo, Take all down, a reload or another tab won't take a hint back. "
          "Hint warns when it would cost the star, and hints after the win are free."
        </li>
      </ul>
      <div class="wide-only">
        <h3>"Keys"</h3>
        <p class="muted">
          "Tab goes to a lamp or a pole, and Enter uses it. "
          "To follow a hint to a taken pole, use its lamp in the tray, and then that pole."
        </p>
        <shortcuts.Sheet commands={command.all_shortcuts}/>
      </div>
      <footer><button class="primary" on.click={@is_open = false}>"Got it"</button></footer>
    </dialog.Dialog>
  }
}
