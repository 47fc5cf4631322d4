// The names that the obstacles are shown under.
import unicode
import ./rules/site { Building, most_buildings }

pub const wall = "Own wall"
pub const overhang = "Balcony overhang"

// What the page writes for other things, in places where a neighbor's name could stand.
const reserved: List<Text> = [
  wall,
  overhang,
  "Wall",
  "the window’s own wall",
  "the balcony overhang",
  "Direct sun",
  "Nothing",
  "The wish",
]

// A name that could be taken for another has its place in the list added.
pub fn of_neighbors(buildings: [Building]) -> List<Text> {
  require buildings.size <= most_buildings
  claim result.size == buildings.size
  claim every i, name in result {
    name == given_name(buildings[i], i) or name == numbered(given_name(buildings[i], i), i)
  }

  // No two obstacles have the same name.
  claim every i, name in result {
    name != wall and name != overhang and every j in 0..i { result[j] != name }
  }

  // A numbered name may be just what was typed for a third neighbor, which then needs a number too.
  var is_numbered = List.filled(buildings.size, false)
  loop {
    names = List.filled_by(buildings.size, i => {
      name = given_name(buildings[i], i)
      if is_numbered[i] { numbered(name, i) } else { name }
    })

    looks = names.map(name => look(name)) + reserved.map(name => look(name))
    needs_number = List.filled_by(names.size, i => is_numbered[i] or is_repeated(looks, i))
    if needs_number == is_numbered {
      prove every i, name in names {
        every j in 0..i {
          if is_numbered[i] and is_numbered[j] { names[j] != name }
        }
      }

      return names
    }

    is_numbered = needs_number
  }
}

fn is_repeated(looks: [Text], index: Int) -> Bool {
  claim result == any other in 0..looks.size { other != index and looks[other] == looks[index] }

  looks[..index].has(looks[index]) or looks[index + 1..].has(looks[index])
}

fn given_name(building: Building, index: Int) -> Text {
  if look(building.name).is_empty() { "Building {index + 1}" } else { unicode.trim(building.name) }
}

fn numbered(name: Str, index: Int) -> Text {
  // Its last two characters tell which place it has.
  claim if 0 <= index < most_buildings {
    result.size >= 2
      and result[result.size - 1] == ')'
      and result[result.size - 2] == 48 + (index + 1) % 10
  }

  "{name} ({index + 1})"
}

// This is the same for names that differ only in case, spacing or characters that can't be seen.
fn look(name: Str) -> Text {
  seen = unicode.split_where(name, c => unicode.is_default_ignorable(c)).join("")
  unicode.name_key(unicode.words(unicode.nfkc(seen)).join(" ")).replace("’", "'")
}
