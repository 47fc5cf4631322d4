// The page's layout. The rules are in rules/, and what has been entered is in state.stet.
import ./views/skyline { Skyline }

view Page() {
  <main>
    <h1>"Sunlight on the Balcony"</h1>
    <Skyline/>
  </main>
}
