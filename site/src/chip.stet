// A small button that fills in a field with a common answer.
pub view Chip(is_chosen: Bool, children: view(), ...button) {
  <button type="button" class="quick-pick" aria-pressed={is_chosen} ...>children()</button>
}
