// The address holds the design, so a reload keeps it and a link passes it on.
import browser
import icons { Icon }
import router
import widgets/toasts
import ./bench
import ./design
import ./recipe

task follow_design {
  restart on bench.shop.kept

  // Browsers limit how often the address may change, and a held key makes many edits.
  await sleep(300ms)
  write_address()
}

task open_link {
  text = router.query("jaws") else return
  plan = recipe.parse(text) else {
    toasts.show("That link is damaged, so here is the goblin shark.", kind: :warning)
    return
  }

  bench.start_from(plan)
}

fn write_address() {
  plan = bench.shop.kept.design
  if plan != design.goblin or router.query("jaws") is not none {
    router.replace("?jaws={recipe.write(plan)}")
  }
}

action copy_link() {
  skip if running

  page_address = window.location.origin + window.location.pathname
  link = "{page_address}?jaws={recipe.write(bench.jaws.design)}"
  if await Clipboard.write(link) {
    toasts.show("Copied a link to these jaws.", kind: :success)
  } else {
    toasts.show("This browser wouldn’t copy it. The link is in the address bar.", kind: :warning)
  }
}

pub view ShareButton() {
  <button class="ghost" style.margin-inline-start="auto" style.flex="none" on.click={copy_link()}>
    <Icon name={icons.link}/>"Copy link"
  </button>
}
