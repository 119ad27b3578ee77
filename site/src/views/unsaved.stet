// Draw this for as long as some of the lead's work couldn't be saved.
import router

pub view UnsavedWarning() {
  task guard_work {
    await router.ask_before_leaving("Leave without the work that isn't saved?")
  }

  <p class="alert danger unsaved" role="alert">
    "Some of your work isn't saved, and would be lost at a reload. This browser may be out of room. "
    "Try a smaller pile, or a sheet without its other columns, or export what you need."
  </p>
}
