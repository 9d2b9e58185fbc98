// The little that a new foreman has to be told.
import widgets/shortcuts
import ../rules/driver
import ../rules/hall
import ../state/keys

pub view Guide() {
  <details open>
    <summary>"How the shop works"</summary>
    <ul>
      <li>
        <b>"The hook is {hall.hook_height} m up."</b>
        " A tank passes over something only if their heights add up to no more than that. A red tag has no route to the door."
      </li>
      <li>
        <b>"Each stage has its bay."</b>
        " Welding has two crews and the others have one. They take the most urgent tank."
      </li>
      <li>
        <b>"The driver moves tanks on,"</b>
        " but won't touch one that's parked or in work, or fetch plates while {driver.most_on_the_floor} tanks are on the floor. Every lift, his or yours, books the crane for an hour."
      </li>
      <li>
        <b>"Dates assume that you leave him to it."</b>
        " The first twelve promises can all be kept, but not that way."
      </li>
    </ul>
  </details>
  <details class="wide-only">
    <summary>"Keys"</summary>
    <p>"Tab to a tank's tag, move it with the arrows, and press Enter."</p>
    <shortcuts.Sheet commands={keys.commands}/>
  </details>
}
