// The messages that come and go by themselves.
import widgets/toasts { Kind }

pub action show(text: Text, kind: Kind = :info, duration: Duration = 5s) {
  overlap if running

  // A message soon goes, so it's never shown in a tab that's hidden.
  claim before toasts.show(_, _, _) { last Window.is_visible() returned true }

  toasts.show(text, kind: kind, duration: duration)
}
