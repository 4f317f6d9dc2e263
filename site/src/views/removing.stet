// The crosses that remove things, and the lists that have them.
import icons { Icon }

// In a list, draw it inside RemovableRows.
pub view RemoveButton(label: Str, on.click) {
  <button class="ghost icon small" aria-label="Remove {label}" on.click={on.click()}>
    <Icon name={icons.x}/>
  </button>
}

// The page only drops the rest of a double click if the cross has gone by then, so a row mustn't be
// taken over by the next, as it would be under a bare index. It's drawn anew whenever `identity`
// changes for its place. That has to happen at a removal, but not at any other change that a press
// on the cross can set off, such as leaving a field, or the click would be lost.
pub view RemovableRows<T: Copy + Owned, K: Key + Copy + Owned>(
  items: [T],
  identity: fn(T) -> K,
  row: view(Int, T),
) {
  for at, item in items key (at, identity(item)) { row(at, item) }
}
