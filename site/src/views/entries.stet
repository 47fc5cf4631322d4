// The panel that holds all the fields.
import widgets/tabs
import ./apartment_form { ApartmentForm }
import ./wish_form { WishForm }

table Topic | label: Str {
  apartment | "Apartment"
  wish      | "Buyer’s wish"
}

pub view Entries() {
  var topic = Topic.apartment

  <tabs.Tabs
    id="entries"
    aria-label="What to enter"
    items={Topic.all}
    selected={@topic}
    on.select={@topic = value}
  >
    view label(tab) { {tab.label} }
  </tabs.Tabs>
  <tabs.Panel id="entries">
    match @topic {
      :apartment => <ApartmentForm/>
      :wish => <WishForm/>
    }
  </tabs.Panel>
}
