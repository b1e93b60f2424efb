// The tabs beside the tank.
import widgets/tabs
import ./about { About }
import ./actions
import ./dare_list { DareList }
import ./display { Topic }
import ./gallery { Gallery }

pub view Panel() {
  <section>
    <tabs.Tabs
      id="topics"
      aria-label="More to do"
      items={Topic.all}
      selected={display.topic}
      on.select={actions.perform(:open_topic(value))}
    >
      view label(item) { {item.label} }
    </tabs.Tabs>
    <tabs.Panel id="topics" style.margin-top="0.75rem">
      match display.topic {
        :dares => <DareList/>
        :species => <Gallery/>
        :about => <About/>
      }
    </tabs.Panel>
  </section>
}
