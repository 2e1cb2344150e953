// Folds a long list after its first few rows.
pub const first_count = 6

// It draws nothing if the list is short enough to show whole.
pub view FoldButton(total: Int, edit shows_all: Bool) {
  if total <= first_count { return }
  <button class="small" on.click={@shows_all = not @shows_all}>
    if @shows_all { "Show the first {first_count}" } else { "Show all {total}" }
  </button>
}
