// The buttons that add a row to a list, and remove one.
import icons { Icon }
import ./presses

// The next row slides under the pointer, so the second half of a double click is ignored.
pub view RemoveButton(label: Str, on.remove) {
  <button
    type="button"
    class="ghost icon"
    aria-label={label}
    data-tip={label}
    on.click={if not presses.is_second_half(event) { on.remove() }}
  >
    <Icon name={icons.trash_2}/>
  </button>
}

pub view AddButton(label: Str) {
  <button class="icon" aria-label={label} data-tip={label}><Icon name={icons.plus}/></button>
}
