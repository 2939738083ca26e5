// The three commands that only read a scene. Each returns what to print.
import matching/holds { Line, Name }
import matching/ranges { Range }
import matching/routes
import matching/scenes { Scene }
import matching/spans { Takes }
import storage/journal
import ./operands
import ./reports

internal type NoAnswer =
  | unknown_scene(scene_name: Name)
  | unknown_take(scene_name: Name, take_name: Name)
  | outside_range(take_name: Name, line: Line, range: Range)
  | no_route(takes: Takes, lines: Range)

// Fails if the scene or one of the takes has no entries, which usually means that it was mistyped.
fn load(folder: Path, scene_name: Name, take_names: [Name]) -> Scene {
  claim every journal.load(_, _) returned scene {
    if scene.tracked_props().size > 0 and take_names.all(each => scene.has_take(each)) {
      succeeds and identical(result, scene)
    } else {
      fails NoAnswer(:unknown_scene(_) | :unknown_take(_, _))
    }
  }

  scene = journal.load(folder, scene_name)
  if scene.tracked_props().is_empty() { fail NoAnswer.unknown_scene(scene_name) }
  if take_names.first_where(each => not scene.has_take(each)) is some(missing) {
    fail NoAnswer.unknown_take(scene_name, missing)
  }

  scene
}

internal fn show(folder: Path, scene: Str, typed_take: Text?) -> Text {
  // What's listed is the scene that was typed, or just the take that was.
  claim if succeeds {
    any journal.load(from, scene_name) returned loaded {
      from == folder
        and Name.read(scene) == scene_name
        and if typed_take is some(typed) {
          Name.read(typed) is some(take_name)
            and result == reports.listing(scene_name, loaded, take_name)
        } else {
          result == reports.listing(scene_name, loaded, none)
        }
    }
  }

  take_names: List<Name> = if typed_take is some(typed) {
    [operands.name("take", typed)]
  } else {
    []
  }

  scene_name = operands.name("scene", scene)
  reports.listing(scene_name, load(folder, scene_name, take_names), take_names.first())
}

internal fn compare(folder: Path, scene: Str, a: Str, b: Str) -> Text {
  // What's compared is the two takes that were typed, in that order, in the scene that was typed.
  claim if succeeds {
    any journal.load(from, scene_name) returned loaded {
      from == folder
        and Name.read(scene) == scene_name
        and any spans.compare(compared, takes) returned found {
          identical(compared, loaded)
            and Name.read(a) == takes.a
            and Name.read(b) == takes.b
            and loaded.has_take(takes.a)
            and loaded.has_take(takes.b)
            and result == reports.comparison(found)
        }
    }
  }

  takes = Takes { a: operands.name("take", a), b: operands.name("take", b) }
  loaded = load(folder, operands.name("scene", scene), [takes.a, takes.b])
  reports.comparison(spans.compare(loaded, takes))
}

fn check_covered(scene: Scene, take_name: Name, line: Line) {
  range = scene.range_of(take_name)
  if not range.has(line) { fail NoAnswer.outside_range(take_name, line, range) }
}

fn route_in(scene: Scene, takes: Takes, lines: Range) -> Text {
  claim if scene.range_of(takes.a).has(lines.first)
      and scene.range_of(takes.b).has(lines.last)
      and routes.find(scene, takes, lines) is some(cuts) {
    succeeds and result == reports.route(routes.with_notes(scene, cuts))
  } else {
    fails
  }

  check_covered(scene, takes.a, lines.first)
  check_covered(scene, takes.b, lines.last)
  cuts = routes.find(scene, takes, lines) else fail NoAnswer.no_route(takes, lines)
  reports.route(routes.with_notes(scene, cuts))
}

internal fn route(folder: Path, scene: Str, a: Str, first: Line, b: Str, last: Line) -> Text {
  // A route is between the takes and lines that were typed, in the scene that was typed.
  claim if succeeds {
    any journal.load(from, scene_name) returned loaded {
      from == folder
        and Name.read(scene) == scene_name
        and any route_in(searched, takes, lines) returned printed {
          identical(searched, loaded)
            and Name.read(a) == takes.a
            and Name.read(b) == takes.b
            and loaded.has_take(takes.a)
            and loaded.has_take(takes.b)
            and lines.first == first
            and lines.last == last
            and result == printed
        }
    }
  }

  takes = Takes { a: operands.name("take", a), b: operands.name("take", b) }
  lines = operands.range(first, last)
  route_in(load(folder, operands.name("scene", scene), [takes.a, takes.b]), takes, lines)
}
