// The links that hold a cave. Its code comes after the #, which a browser sends to no server.
import browser
import router
import widgets/toasts
import ./attempt { Attempt }
import ./making/code
import ./making/draft { Draft }

pub fn to(draft: Draft) -> Text {
  "{window.origin}{window.location.pathname}#{code.write(draft)}"
}

// The attempt that the page's address asks for, if it has a link that can be played. The link is
// then taken out of the address, or a reload would start its cave again.
pub fn take_from_address() -> Attempt? {
  text = router.fragment()
  if text.is_empty() { return none }
  router.replace(Href.on_this_site(router.url.cut('#').0) else "/")
  found = Attempt.begin(:shared(text))
  if found is none { refuse() } else { refuse.stop() }
  found
}

// This is an action so that the notice goes when a good link follows a bad one.
action refuse() {
  restart if running

  _ = await toasts.show_with_button(
    "That link isn't a cave that can be played.",
    "OK",
    kind: :error,
    duration: 0s,
  )
}
