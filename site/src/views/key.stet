// The pictures show each neighbor by its place in the list, since a name may not fit.
import ../drawing/path
import ../drawing/tags { Tag }
import ../state
import ../words

// The lines come first, so that none crosses a number.
pub view Pointers(tags: List<Tag>) {
  for tag in tags {
    if tag.spot == tag.anchor { continue }
    <path class="pointer" d={path.line([tag.spot, tag.anchor])}/>
    <circle class="pointer-end" cx={tag.anchor.x} cy={tag.anchor.y} r="0.2em"/>
  }
}

// It's sized by the picture's lettering, and is 1.6 em across with its edge.
pub view Number(tag: Tag, ...g) {
  <g
    ...
    class="tag"
    data-tone={words.tone(:blocked(:building(tag.index)))}
    transform="translate({tag.spot.x} {tag.spot.y})"
  >
    <rect x="-0.72em" y="-0.72em" width="1.44em" height="1.44em" rx="0.3em"/>
    <text>"{tag.index + 1}"</text>
  </g>
}

pub view Key() {
  <ul class="key" aria-label="The neighbors’ numbers">
    for index, name in state.neighbor_names key index {
      <li data-tone={words.tone(:blocked(:building(index)))}><b>"{index + 1}"</b>" {name}"</li>
    }
  </ul>
}

pub view Letter(index: Int) { <b class="letter">{words.window_letter(index)}</b> }

pub view WindowKey() {
  <ul class="key" aria-label="The windows’ letters">
    for index, name in state.window_names key index {
      <li><Letter index={index}/>" {name}"</li>
    }
  </ul>
}
