// The page's layout. The rules are in rules/, and what has been entered is in state.stet.
import icons { Icon }
import widgets/toasts
import ./sharing
import ./views/day { DayReport }
import ./views/entries { Entries }
import ./views/ladder { Ladder }
import ./views/verdict { Verdict }
import ./views/months { Months }
import ./views/skyline { Skyline }
import ./views/timeline { Timeline }
import ./views/year_chart { YearChart }

view Page() {
  <div class="page">
    <header class="masthead">
      <h1><Icon name={icons.sun}/>"Sunlight on the Balcony"</h1>
      <div class="tools">
        <button class="ghost" aria-label="Copy link" on.click={sharing.copy_link()}>
          <Icon name={icons.link}/><span>"Copy link"</span>
        </button>
        <button class="ghost" aria-label="Start over" on.click={sharing.start_over()}>
          <Icon name={icons.rotate_ccw}/><span>"Start over"</span>
        </button>
      </div>
    </header>
    <main>
      <Verdict/>
      <section class="panel outlook" aria-label="The view from the window">
        <div class="window">
          <Skyline/>
          <Timeline/>
        </div>
        <Ladder/>
      </section>
      <aside class="panel" aria-label="The site and the wish"><Entries/></aside>
      <DayReport/>
      <YearChart/>
      <Months/>
    </main>
    <toasts.ToastList/>
  </div>
}
