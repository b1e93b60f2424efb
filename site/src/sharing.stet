// The address holds the design, so a reload keeps it and a link passes it on.
import browser
import router
import widgets/toasts
import ./bench
import ./design
import ./linkage
import ./recipe

// Browsers limit how often the address may change, and a held key makes many edits. So each change
// uses up some time, and one has to wait only if they've run too far ahead of the clock.
const time_per_change = 400ms
const greatest_lead = 8s
var used_until = Clock.monotonic()

var has_read_link = false

task open_link {
  if router.query("jaws") is some(text) { open_recipe(text) }
  @has_read_link = true
}

task follow_design {
  run while @has_read_link
  restart on bench.shop.kept

  lead = @used_until - Clock.monotonic()
  if lead > greatest_lead { await sleep(lead - greatest_lead) }
  @used_until = max(@used_until, Clock.monotonic()) + time_per_change
  write_address()
}

fn open_recipe(text: Str) {
  plan = recipe.parse(text) else {
    toasts.show("That link is damaged, so here is the goblin shark.", kind: :warning)
    return
  }

  jaws = linkage.assemble(plan) catch _ {
    toasts.show("That link’s jaws won’t fit together, so here is the goblin shark.", kind: :warning)
    return
  }

  bench.start_from(jaws)
}

fn write_address() {
  plan = bench.shop.kept.design
  if plan != design.goblin or router.query("jaws") is not none {
    router.replace("?jaws={recipe.write(plan)}")
  }
}

// The tests' browser always lets a page copy, so a test puts a fake here to have it refused.
pub port Copier {
  write(text: Str) within forever -> copied | refused
}

pub data BrowserCopier {}

pub BrowserCopier is Copier {
  fn write(self, text: Str) -> Copier.write {
    if await Clipboard.write(text) { :copied } else { :refused }
  }
}

pub action copy_link() {
  skip if running

  page_address = window.location.origin + window.location.pathname
  link = "{page_address}?jaws={recipe.write(bench.built_jaws.design)}"
  if await Copier.write(link) is :copied {
    toasts.show("Copied a link to these jaws.", kind: :success)
  } else {
    toasts.show("This browser wouldn’t copy it. The link is in the address bar.", kind: :warning)
  }
}
