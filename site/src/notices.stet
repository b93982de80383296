// The messages that come and go by themselves.
import widgets/toasts { Kind }

pub action show(text: Text, kind: Kind = :info, duration: Duration = 5s) {
  overlap if running

  // A message soon goes, so it's never shown in a tab that's hidden.
  claim before toasts.show(_, _, _) { last Window.is_visible() returned true }

  await until_seen()
  toasts.show(text, kind: kind, duration: duration)
}

// Says why a move, or a change in the maker, wasn't made.
pub fn refuse(why: Str) { show(why, duration: 3s) }

// Returns at once in a tab that's in view.
pub fn until_seen() {
  while not Window.is_visible() { await Window.wait_for(["visibilitychange", "pageshow"]) }
}
