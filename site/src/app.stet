// The page's layout. The rules are in rules/, and what has been entered is in state.stet.
import icons { Icon }
import widgets/dialog
import widgets/toasts
import ./sharing
import ./state
import ./views/assumptions { Assumptions }
import ./views/comparison { Comparison }
import ./views/day { DayReport }
import ./views/entries { Entries }
import ./views/ladder { Ladder }
import ./views/months { Months }
import ./views/refusals
import ./views/skyline { Skyline }
import ./views/timeline { Timeline }
import ./views/verdict { Verdict }
import ./views/year_chart { YearChart }

view Page() {
  <div class="page">
    <Masthead/>
    if state.is_unreadable {
      <p class="alert warning" role="alert">
        "The study that was saved in this browser couldn’t be read, so this is the example."
      </p>
    }
    <main>
      <Verdict/>
      <section class="panel outlook" aria-label="The view from the window">
        <div class="window">
          <div><Skyline/></div>
          <Timeline/>
        </div>
        <Ladder/>
      </section>
      <aside class="panel" aria-label="The site and the wish"><Entries/></aside>
      <DayReport/>
      if state.has_several_windows { <Comparison/> }
      <YearChart/>
      <Months/>
      <Assumptions/>
    </main>
    <dialog.ConfirmDialog/>
    <toasts.ToastList/>
    <refusals.Notices/>
  </div>
}

view Masthead() {
  <header class="masthead">
    <h1><Icon name={icons.sun}/>"Sunlight on the Balcony"</h1>
    <p>"Will it get winter sun? Enter the apartment, its neighbors and the buyer’s wish."</p>
    <div class="tools">
      <Tool label="Copy link" on.click={sharing.copy_link()}><Icon name={icons.link}/></Tool>
      <Tool label="Print" on.click={Window.print()}><Icon name={icons.printer}/></Tool>
      <Tool label="Start over" on.click={sharing.start_over()}>
        <Icon name={icons.rotate_ccw}/>
      </Tool>
    </div>
  </header>
}

// A phone has room for just the icon.
view Tool(label: Str, children: view(), ...button) {
  <button ... class="ghost" aria-label={label}>
    children()<span class="wide-only">{label}</span>
  </button>
}
