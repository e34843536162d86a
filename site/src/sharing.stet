// A link holds the whole plan after its "#", so nothing is sent to a server.
import browser
import codec
import json
import router
import widgets/toasts
import ./editor
import ./rules/plan { Plan }

const prefix = "plan="

fn write_plan(plan: Plan) -> Text { codec.base64_url(json.encode(plan)) }

fn read_plan(text: Str) -> Plan? {
  bytes = try codec.from_base64_exact(text, codec.base64_url_safe)
  json.try_decode<Plan>(try bytes.utf8())
}

pub action copy_link() {
  skip if running

  link = "{window.origin}{window.location.pathname}#{prefix}{write_plan(editor.plan)}"
  if await Clipboard.write(link) {
    toasts.show("Copied a link to this layout.", kind: :success)
  } else {
    toasts.show("This browser wouldn't copy the link.", kind: :error)
  }
}

task watch_address {
  restart on router.fragment()

  if router.fragment().strip_prefix(prefix) is some(text) { open_link(read_plan(text)) }
}

fn open_link(shared: Plan?) {
  // Otherwise a reload would bring the link's plan back over later changes.
  router.replace("#")
  plan = shared else return toasts.show("That link is damaged, so it wasn't opened.", kind: :error)
  editor.open(plan, "the shared layout")
}
