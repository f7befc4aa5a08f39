// When pictures are pasted into a web page, their ids, classes and style rules become the page's.
// These tests read those back from two pictures, to see that nothing reaches from one to the other,
// or between a picture and the page.
import ./crossing
import ./film
import ./findings { Findings }
import ./model { Sketch }
import ./samples { scene_of }
import ./still { Still }

type Seconds = Int where 1 <= it <= 9
type View = animated(Seconds) | still(u8)
data Request { sketch: Sketch, view: View, has_shear: Bool }

fn Request.svg(self) -> Text {
  scene = scene_of(@sketch.lines())
  crossed = crossing.cross(scene)
  view: film.View = match @view {
    :animated(seconds) => :animation(1s * seconds)
    :still(part) => :still(Still.at(scene, crossed, @sketch.lead_at(part)))
  }

  film.svg(scene, crossed, Findings(scene.beam, crossed, @has_shear), view)
}

// Returns each piece of `source` that follows `start`, as far as `end`.
fn between(source: Str, start: Str, end: Str) -> List<Text> {
  source.split_text(start).list()[1..].map(rest => Text(rest.cut_text(end).0))
}

data Rule { selector: Text, declarations: Text }

fn Rule.classes(self) -> List<Text> { between(@selector, ".", " ") }

// What a picture adds to the page that it's in.
data Names { ids: List<Text>, links: List<Text>, classes: Set<Text>, rules: List<Rule> }

fn Names.new(svg: Str) -> Names {
  source = svg.replace("\"", "'")
  var rules = List<Rule>()
  for rule in between(source, "<style>", "</style>").join("").split('}') {
    (selectors, some(declarations)) = rule.cut('{') else continue
    for selector in selectors.split(',') {
      rules.push(Rule { selector: selector.trim(), declarations })
    }
  }

  Names {
    ids: between(source, " id='", "'"),
    links: between(source, "href='#", "'") + between(source, "url(#", ")"),
    classes: Set.of(between(source, " class='", "'").join(" ").words().map(word => Text(word))),
    rules,
  }
}

test "any picture names and styles only what's its own" (request: Request) {
  names = Names(request.svg())
  for name in names.ids + names.classes.keys() { expect name.starts_with("lcs-") }
  for rule in names.rules {
    expect rule.selector.starts_with(".lcs-")
    expect rule.classes().all(class => class.starts_with("lcs-"))
  }

  ids = Set.of(names.ids)
  expect ids.size == names.ids.size and ids == Set.of(names.links)
}

// Two copies of one picture may share their ids, since each finds the same thing in the other.
test "any two pictures share no id, and neither restyles the other" (one: Request, other: Request) {
  changed = each(
    Request { ..one, sketch: other.sketch },
    Request { ..one, sketch: Sketch { ..one.sketch, weights: other.sketch.weights } },
    Request { ..one, view: other.view },
    Request { ..one, has_shear: not one.has_shear },
  )

  (first_svg, second_svg) = (one.svg(), changed.svg())
  (first, second) = (Names(first_svg), Names(second_svg))
  is_same = first_svg == second_svg
  expect is_same or not Set.of(first.ids).has_any(Set.of(second.ids))
  for rule in first.rules + second.rules {
    is_in_both = first.rules.has(rule) and second.rules.has(rule)
    expect is_in_both or rule.classes()
      .any(class => { not (first.classes.has(class) and second.classes.has(class)) })
  }
}
