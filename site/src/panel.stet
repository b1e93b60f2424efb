// The tabs beside the tank.
import widgets/tabs
import ./about { About }
import ./bench
import ./dare_list { DareList }
import ./gallery { Gallery }

table Topic | label: Str {
  dares     | "Dares"
  species   | "Strange jaws"
  about     | "The real shark"
}

pub view Panel() {
  var topic = Topic.dares

  <section>
    <tabs.Tabs
      id="topics"
      aria-label="More to do"
      items={Topic.all}
      selected={@topic}
      on.select={
        bench.forget_rescue()
        @topic = value
      }
    >
      view label(item) { {item.label} }
    </tabs.Tabs>
    <tabs.Panel id="topics" style.margin-top="0.75rem">
      match @topic {
        :dares => <DareList/>
        :species => <Gallery/>
        :about => <About/>
      }
    </tabs.Panel>
  </section>
}
