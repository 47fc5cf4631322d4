// The names that the obstacles and the windows are shown under.
import unicode
import ./rules/site { Building, Window, most_buildings, most_windows }

pub const wall = "Own wall"
pub const overhang = "Balcony overhang"
pub const whole_apartment = "Whole apartment"

// What the page writes for other things, in places where a neighbor's name could stand.
const reserved: List<Text> = [
  wall,
  overhang,
  "Wall",
  "the window’s own wall",
  "the balcony overhang",
  "Direct sun",
  "Nothing",
  "The wish",
]

pub fn of_neighbors(buildings: [Building]) -> List<Text> {
  require buildings.size <= most_buildings
  claim result.size == buildings.size
  claim every i, name in result {
    is_shown_for(name, given_name(buildings[i].name, "Building", i), i)
  }

  // No two obstacles have the same name.
  claim every i, name in result {
    name != wall and name != overhang and every j in 0..i { result[j] != name }
  }

  told_apart(
    List.filled_by(buildings.size, i => given_name(buildings[i].name, "Building", i)),
    reserved,
  )
}

pub fn of_windows(windows: [Window]) -> List<Text> {
  require windows.size <= most_windows
  claim result.size == windows.size
  claim every i, name in result {
    is_shown_for(name, given_name(windows[i].name, "Window", i), i)
  }

  // No two rows of the table that compares them have the same name.
  claim every i, name in result {
    name != whole_apartment and every j in 0..i { result[j] != name }
  }

  given = List.filled_by(windows.size, i => given_name(windows[i].name, "Window", i))
  told_apart(given, [whole_apartment])
}

spec fn is_shown_for(name: Str, given: Str, index: Int) -> Bool {
  name == given or name == numbered(given, index)
}

// A name that could be taken for another, or for one that's `taken`, has its place in the list
// added.
fn told_apart(given: [Text], taken: [Text]) -> List<Text> {
  require given.size <= most_buildings
  claim result.size == given.size
  claim every i, name in result {
    name == numbered(given[i], i) or (name == given[i] and not taken.has(name))
  }

  claim every i, name in result {
    every j in 0..i { result[j] != name }
  }

  // A numbered name may be just what was typed for a third, which then needs a number too.
  var is_numbered = List.filled(given.size, false)
  loop {
    names =
      List.filled_by(given.size, i => if is_numbered[i] { numbered(given[i], i) } else { given[i] })
    looks = names.map(name => look(name)) + taken.map(name => look(name))
    needs_number = List.filled_by(names.size, i => is_numbered[i] or is_repeated(looks, i))
    if needs_number == is_numbered {
      // Two numbered names differ by their numbers, and any other two by their looks.
      prove every i, name in names {
        every j in 0..i {
          if is_numbered[i] and is_numbered[j] { names[j] != name }
        }
      }

      return names
    }

    is_numbered = needs_number
  }
}

fn is_repeated(looks: [Text], index: Int) -> Bool {
  claim result == any other in 0..looks.size { other != index and looks[other] == looks[index] }

  looks[..index].has(looks[index]) or looks[index + 1..].has(looks[index])
}

fn given_name(typed: Str, kind: Str, index: Int) -> Text {
  if look(typed).is_empty() { "{kind} {index + 1}" } else { unicode.trim(typed) }
}

fn numbered(name: Str, index: Int) -> Text {
  // Its last two characters tell which place it has.
  claim if 0 <= index < most_buildings {
    result.size >= 2
      and result[result.size - 1] == ')'
      and result[result.size - 2] == 48 + (index + 1) % 10
  }

  "{name} ({index + 1})"
}

// This is the same for names that differ only in case, spacing or characters that can't be seen.
fn look(name: Str) -> Text {
  seen = unicode.split_where(name, c => unicode.is_default_ignorable(c)).join("")
  unicode.name_key(unicode.words(unicode.nfkc(seen)).join(" ")).replace("’", "'")
}
