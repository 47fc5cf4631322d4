// The typed numbers that weren't used. They're kept here, since their fields come and go.
import ./presses
import ./quantities { Field, in_use }
import ./state

// `number` is the one that's in use instead, and `press` is the press or key that finished the
// entry.
pub data Refusal { key id: Int, field: Field, entry: Text, number: F64?, press: Int }

pub fn Refusal.words(self) -> Text {
  number = @number else return "{@entry} wasn’t used."
  "{@entry} wasn’t used, and {number} is still in use."
}

pub var standing = List<Refusal>()
var next_id = 0

pub fn refuse(field: Field, entry: Text) {
  withdraw(field)
  @standing.push(Refusal {
    id: @next_id,
    field,
    entry,
    number: in_use(field),
    press: presses.count,
  })

  @next_id += 1
}

pub fn withdraw(field: Field) { @standing.retain(it => it.field != field) }

// A refusal goes when its number changes. But if the press that caused it does that, nobody has had
// time to read it, so it stays and gives the new number.
task follow_numbers {
  restart on state.study

  @standing.retain(it => it.number == in_use(it.field) or it.press == presses.count)
  for edit refusal in @standing { refusal.number = in_use(refusal.field) }
}
