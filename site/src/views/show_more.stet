// A list of replies can have thousands, so they're drawn a batch at a time.

pub const batch_size = 24

// `limit` is how many are drawn, and starts at `batch_size`.
pub view ShowMore(edit limit: Int, total: Int) {
  if total > @limit {
    <button type="button" on.click={@limit += batch_size}>
      "Show more ({total - @limit} to go)"
    </button>
  }
}
