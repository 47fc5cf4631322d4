// Passing a study on as a link, and starting again.
import codec
import json
import router
import widgets/dialog
import widgets/toasts
import ./rules/study { Study, example }
import ./state

// The study goes in the fragment, which a browser doesn't send to whoever hosts the page.
const prefix = "study="

pub action copy_link() {
  skip if running

  page = Window.address().cut('#').0
  link = "{page}#{prefix}{codec.base64_url(json.encode(state.study))}"
  if await Clipboard.write(link) {
    toasts.show("Copied a link to this apartment and wish.", kind: :success)
  } else {
    toasts.show("This browser wouldn’t copy the link.", kind: :error)
  }
}

fn decode(text: Str) -> Study? {
  json.try_decode<Study>(try (try codec.from_base64(text)).utf8())
}

task open_link {
  restart on router.fragment()

  fragment = router.fragment()
  encoded = fragment.strip_prefix(prefix) else return
  if decode(encoded) is some(study) {
    if await may_replace_with(study) { replace_study(study, "Opened the apartment in the link.") }
  } else {
    toasts.show("That link is damaged, so it wasn’t opened.", kind: :error, duration: 0s)
  }

  // If the link stayed in the address, a reload would throw away any changes.
  router.replace("/")
}

// An Undo isn't enough, since it goes with the link's tab, which may never have been looked at.
fn may_replace_with(study: Study) -> Bool {
  if state.study == example or state.study == study { return true }

  // A change of address declines any open question, so let the one that brought the link finish.
  await sleep(0s)
  await dialog.confirm(
    "Open the apartment in this link?",
    detail: "It will replace the one that’s entered in this browser, in every tab.",
    accept: "Open the link",
    decline: "Keep what’s entered",
    is_destructive: true,
  )
}

pub fn start_over() { replace_study(example, "Went back to the example.") }

action replace_study(study: Study, notice: Text) {
  overlap if running

  var set_aside = copy state.study, text = copy notice
  if study == set_aside { return state.show_season() }
  state.replace_study(study)
  while await toasts.show_with_button(text, "Undo") {
    current = copy state.study
    state.replace_study(set_aside)

    // The example or the link can be opened again, but newer entries need an Undo of their own.
    if current == study or current == set_aside { return }
    (set_aside, text) = (current, "Put back the earlier entries.")
  }
}
