// The panel that holds the plan and all the fields.
import widgets/tabs
import ../editing { Topic }
import ./apartment_form { ApartmentForm }
import ./neighbors_form { NeighborsForm }
import ./plan { Plan }
import ./wish_form { WishForm }

pub view Entries() {
  <div><Plan/></div>
  <div>
    <tabs.Tabs
      id="entries"
      aria-label="What to enter"
      items={Topic.all}
      selected={editing.topic}
      on.select={editing.open(value)}
    >
      view label(tab) { {tab.label} }
    </tabs.Tabs>
    <tabs.Panel id="entries">
      match editing.topic {
        :apartment => <ApartmentForm/>
        :neighbors => <NeighborsForm/>
        :wish => <WishForm/>
      }
    </tabs.Panel>
  </div>
}
