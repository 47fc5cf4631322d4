// Studies that are unlike the example. The generated ones are in rules/reckoning.tests.
import ../rules/calendar { DateRange }
import ../rules/samples { facing, one_window }
import ../rules/site { Balcony, Building, Site, Window }
import ../rules/study { Study, example }
import ../rules/wish { Hours, Wish, all_day }

pub const sydney = Study {
  site: Site {
    latitude: -33.87,
    floors: 41,
    floor_height: 3.15,
    windows: one_window(20, Balcony { depth: 1.35, width: 5.5 }),
    buildings: [
      Building {
        name: "Spire",
        bearing: 352,
        distance: 38.5,
        width: 31.0,
        depth: 22.0,
        height: 141.0,
        rotation: 20,
      },
      Building {
        name: "Wharf",
        bearing: 47,
        distance: 24.0,
        width: 52.0,
        depth: 16.5,
        height: 96.0,
        rotation: 125,
      },
    ],
  },
  floor: 27,
  wish: Wish { ..example.wish, minutes: 165, hours: Hours { from: 9 * 60, to: 15 * 60 + 30 } },
}

pub const equator = Study {
  site: Site {
    ..facing(sydney.site, 95),
    latitude: 0.0,
    floors: 18,
    buildings: [
      Building {
        name: "Slab",
        bearing: 105,
        distance: 21.0,
        width: 70.0,
        depth: 14.0,
        height: 48.0,
        rotation: 100,
      },
    ],
  },
  floor: 13,
  wish: Wish { ..example.wish, minutes: 150, season: :autumn },
}

// It has the midnight sun in June, and no sun at all around New Year.
pub const arctic = Study {
  site: Site { ..facing(sydney.site, 340), latitude: 69.65, floors: 9 },
  floor: 9,
  wish: Wish { ..example.wish, minutes: 90, season: :summer },
}

// The tallest building, with the most neighbors.
pub fn tallest(window_count: Int) -> Study {
  buildings = List.filled_by(10, i => Building {
    name: "",
    bearing: 108 + 16 * i,
    distance: 240.0 - 9.0 * F64(i),
    width: 40.0,
    depth: 30.0,
    height: 400.0 + 8.0 * F64(i),
  })

  var study = Study {
    site: Site { ..facing(example.site, 180), floors: 120, floor_height: 3.5, buildings },
    floor: 117,
    wish: Wish {
      minutes: 300,
      hours: all_day,
      season: :dates,
      dates: DateRange { first: 364, last: 1 },
    },
  }

  for i in 1..window_count {
    turned = Window { ..study.site.windows[0], name: "Window {i + 1}", facing: 90 + 50 * i }
    study.site.windows.push(Window { ..turned, bearing: 100 * i, distance: 50.0 })
  }

  study
}
