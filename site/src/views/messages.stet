// The messages in the page's corner.
import locale
import widgets/toasts
import ../state/gathering
import ./words

pub view Messages() {
  task say_what_moved {
    restart on gathering.latest, gathering.can_undo

    if gathering.can_undo and gathering.latest is some(latest) {
      names = locale.list(latest.moved.map(item => words.item_name(latest.after, item)))
      text = "Moved {names} to fit on the quay."
      if await toasts.show_with_button(text, "Undo", kind: :warning, duration: 0s) {
        gathering.undo()
      }
    }

    gathering.forget()
  }

  <toasts.ToastList/>
}
