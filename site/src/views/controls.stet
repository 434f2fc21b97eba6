// Small controls that several panels share.
import widgets/dialog
import widgets/toasts
import ../rules/limits { Limits }
import ../rules/millimeters { Millimeters }
import ../state/dialogs
import ../state/project

// A button that shows only an icon.
pub view Tool(label: Str, children: view(), ...button) {
  <button type="button" class="ghost icon" aria-label={label} data-tip={label} ...>
    children()
  </button>
}

// A field in millimeters, which sends a length only if it's within the limits. Otherwise it says
// what they are, with `whose` before its label.
pub view LengthField(
  label: Str,
  whose: Str = "",
  length: Int,
  limits: Limits,
  on.enter: Int,
  ...input,
) {
  fn enter(typed: Millimeters) {
    if limits.allows(typed.units) { return on.enter(typed.units) }
    toasts.show("{whose}{label} must be {limits.in_words()}.", kind: :warning)
  }

  <input
    class="length"
    inputmode="decimal"
    aria-label={label}
    value={Millimeters.units(length)}
    on.change={enter(value)}
    ...
  />
}

// A click outside doesn't close it, since that would lose a half-filled form.
pub view FormDialog(
  title: Str,
  mistake: Str = "",
  accept: Str = "Save",
  can_save: Bool = true,
  children: view(),
  on.save,
  ...dialog,
) {
  // Saving a form that was filled in for other parts or pairs would undo another tab's work.
  live lists = (project.parts, project.design.close_pairs)
  var lists_at_first = @lists

  task close_if_outdated {
    run while @lists != @lists_at_first

    toasts.show(
      "The parts or pairs were changed elsewhere, so the form was closed.",
      kind: :warning,
    )
    dialogs.close()
  }

  <dialog.AlertDialog aria-label={title} on.close={dialogs.close()} ...>
    <form on.submit={on.save()}>
      <h2>{title}</h2>
      children()
      if not mistake.is_empty() { <p class="bad" role="alert">{mistake}</p> }
      <footer>
        <button type="button" on.click={dialogs.close()}>"Cancel"</button>
        <button class="primary" disabled={not can_save}>{accept}</button>
      </footer>
    </form>
  </dialog.AlertDialog>
}
