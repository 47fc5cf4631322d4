// The typed numbers that weren't used, and what's said of them. They're kept here, since their
// fields come and go.
import browser
import page
import widgets/toasts
import ../presses
import ../rules/quantities { Quantity }
import ../state

// `owner` is the name that its window or its neighbor is shown under, if it belongs to one. So a
// refusal follows its owner up and down the list, and goes if that's renamed.
pub type Field { quantity: Quantity, owner: Text? }

pub fn Field.new(quantity: Quantity, index: Int) -> Field {
  kind = quantity.kind else return Field { quantity, owner: none }
  Field { quantity, owner: state.shown_names(kind).get(index) }
}

fn Field.name(self) -> Text {
  if @owner is some(owner) { "{owner}’s {@quantity.label}" } else { @quantity.label }
}

// This is none if its owner has gone. A window and a neighbor may have the same name, so only the
// quantity's own kind is searched. names.stet proves that no two of one kind do.
fn Field.in_use(self) -> F64? {
  kind = @quantity.kind else return @quantity.number_in(state.study, 0)
  @quantity.number_in(state.study, try state.shown_names(kind).find_where(it => it == @owner))
}

// `number` is the one that's in use instead, and `press` is the press or key that finished the
// entry.
data Refusal { key id: Int, field: Field, entry: Text, number: F64?, press: Int }

fn Refusal.words(self) -> Text {
  number = @number else return "{@entry} wasn’t used."
  "{@entry} wasn’t used, and {number} is still in use."
}

var standing = List<Refusal>()
var next_id = 0

// `typed` is none if the text wasn't a number at all.
pub fn refuse(field: Field, typed: F64?) {
  withdraw(field)
  @standing.push(Refusal {
    id: @next_id,
    field,
    entry: typed.map(it => "{it}") else "That",
    number: field.in_use(),
    press: presses.count,
  })

  @next_id += 1
}

pub fn withdraw(field: Field) { @standing.retain(it => it.field != field) }

// A refusal goes when its number changes. But if the press that caused it does that, nobody has had
// time to read it, so it stays and gives the new number.
task follow_numbers {
  restart on state.study

  @standing.retain(it => it.number == it.field.in_use() or it.press == presses.count)
  for edit refusal in @standing { refusal.number = refusal.field.in_use() }
}

// What's said under a field, if its last number was refused.
pub view Message(field: Field) {
  if @standing.first_where(it => it.field == field) is some(refusal) {
    limits = field.quantity.limits(state.site)
    takes = if limits.is_whole { "a whole number" } else { "a number" }
    <small id="refusal-{refusal.id}" class="danger" role="alert">
      "{refusal.words()} Enter {takes} from {limits.low} to {limits.high}."
    </small>
  }
}

// Gives a notice for each refused number whose message can't be seen under its field.
pub view Notices() {
  for refusal in @standing { <Notice refusal={refusal}/> }
}

view Notice(refusal: Refusal) {
  var is_in_sight = true

  task watch_message {
    message = "#refusal-{refusal.id}"
    await page.watch_rect(message, box => @is_in_sight = box is some(it) and is_on_top(message, it))
  }

  task notify {
    run while not @is_in_sight
    restart on refusal.number

    notice = "{refusal.field.name()}: {refusal.words()}"
    _ = await toasts.show_with_button(notice, "OK", kind: :error, duration: 0s)
    withdraw(refusal.field)
  }
}

// This is false if its middle is off the screen, or has been scrolled under the plan.
fn is_on_top(selector: Str, box: page.Rect) -> Bool {
  found = document.element_from_point(box.x + box.width / 2.0, box.y + box.height / 2.0)
  found is some(element) and element.matches(selector)
}
