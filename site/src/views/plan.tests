import test_tabs { css, open_tab }
import ../made_up/mine { Mine, page_seed }
import ../rules/block { Place }
import ../rules/geometry { Point, Polygon }
import ../rules/parcel { Level }
import ../testing/model { area_of, dug_entries, entries, never_dug, verdict, with_fate }
import ../testing/reading { covers, drawn }

with test_tabs

test "each level is drawn with the right area in each colour" {
  tab = open_tab("/")
  expect tab.texts(css(".bench figcaption")) == ["420 level", "410 level", "400 level", "390 level"]
  dug = dug_entries()
  for level in Level.all {
    for fate in Fate.all {
      if fate == :not_dug { continue }
      expected = dug.filter(it => it.level == level.elevation and it.verdict(80) == fate.name)
      expect covers(tab, ".bench-{level.name} .rock.fate-{fate.name}", expected)
    }
  }
}

test "ground that hasn't been dug is hatched, which hides the dug line" {
  tab = open_tab("/")
  expect covers(
    tab,
    ".bench-fourth .rock.fate-not_dug",
    entries().filter(it => it.day == never_dug),
  )
  expect tab.attribute(css(".bench-fourth .surveyed + .rock"), "class")?.contains("not_dug") == true
}

test "each level has its own planned and dug lines" {
  tab = open_tab("/")
  for bench in Mine(page_seed).benches {
    planned = drawn(tab, ".bench-{bench.level.name} .planned")
    surveyed = drawn(tab, ".bench-{bench.level.name} .surveyed")
    expect area_of(planned).is_near(area_of(bench.lines.planned), 0.5)
    expect area_of(surveyed).is_near(area_of(bench.lines.surveyed), 0.5)
  }
}

test "coloured by grade, each shade covers the chosen blocks that its legend says" {
  tab = open_tab("/")
  tab.click("How rich it is")
  tab.click("Wombat")
  chosen = dug_entries().filter(it => it.level == 420 and it.excavator == "wombat")
  legend = tab.texts(css(".legend li"))
  expect legend[0] == "0.00 to 0.39 g/t" and legend[5] == "3.00 g/t or more"
  for shade, (low, high) in [(0, 39), (40, 79), (80, 119), (120, 199), (200, 299), (300, 9999)] {
    expect covers(tab, ".bench-first .shade-{shade}", chosen.filter(it => low <= it.grade <= high))
  }

  tab.click("Where it went")
  expect tab.count(css(".shade-0")) == 0
    and tab.texts(css(".legend li"))[0] == "Ore lost by the plan"
}

test "on an earlier day, rock that was dug later has no colour of either kind" {
  tab = open_tab("/?day=6")
  dug = dug_entries(day: 6).filter(it => it.level == 410)
  for fate in mistakes {
    expect covers(tab, ".bench-second .rock.fate-{fate.name}", with_fate(dug, 80, fate.name))
  }

  tab.click("How rich it is")
  expect covers(tab, ".bench-second .shade-0", dug.filter(it => it.grade < 40))
}

fn is_inside(outlines: [Polygon], point: Point) -> Bool {
  outlines.any(outline => outline.contains(point))
}

// This goes by the picture itself: where each shape lies among the lines that are drawn over it.
test "each colour lies on its own sides of the drawn lines, in a block of the right grade" {
  tab = open_tab("/")
  mine = Mine(page_seed)
  for level in Level.all {
    bench = ".bench-{level.name}"
    (planned, surveyed) = (drawn(tab, "{bench} .planned"), drawn(tab, "{bench} .surveyed"))
    for fate in Fate.all {
      if fate == :not_dug { continue }
      for shape in drawn(tab, "{bench} .rock.fate-{fate.name}") {
        // Corners are drawn to the nearest centimetre, which could carry a sliver across a line.
        if shape.area() < 0.5 { continue }
        middle = shape.middle()
        place = Place.at(level, middle) else panic("a shape is off the grid")
        block = mine.block_at(place) else panic("a shape is outside the pit")
        expect fate.name
          == verdict(block.grade >= 80, is_inside(planned, middle), is_inside(surveyed, middle))
      }
    }
  }
}

const left_out = "Left out by the filter"

test "the legend says why a crew's filter leaves rock blank" {
  tab = open_tab("/?level=410&shift=night&excavator=mole&cutoff=110")
  expect tab.texts(css(".legend li")).has(left_out)
  for address in ["/", "/?level=410"] {
    tab.visit(address)
    expect not tab.texts(css(".legend li")).has(left_out)
  }
}

test "under any kind of filter and either colouring, the legend explains blank rock just if there's some" {
  set_time_limit(120s)
  (level, shift, excavator) = (each("all", "410"), each("all", "night"), each("all", "mole"))
  tab = open_tab("/?level={level}&shift={shift}&excavator={excavator}")
  for colouring in Colouring.all {
    tab.click(colouring.label)
    fills: List<Text> = match colouring {
      :fate => Fate.all.map(fate => "fate-{fate.name}")
      :grade => List.filled_by(6, shade => "shade-{shade}") + ["fate-not_dug"]
    }

    filled = area_of(fills.flat_map(fill => drawn(tab, ".bench-second .rock.{fill}")))

    // A block is 25 square metres.
    has_blank = area_of(drawn(tab, ".bench-second .floor")) - filled > 20.0
    expect has_blank == (shift != "all" or excavator != "all")
    expect tab.texts(css(".legend li")).has(left_out) == has_blank
  }
}
