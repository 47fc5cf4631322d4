// Everything that's entered for one buyer.
import json { Json }
import ./calendar { DateRange, Month }
import ./site { Balcony, Building, Floor, Site, Window }
import ./wish { Wish, all_day }

pub data Study { site: Site, floor: Floor, wish: Wish } where floor <= site.floors
pub Study is Json { is_saved = true }

// If the building gets shorter than the chosen floor, its top floor is chosen.
pub fn Study.with_site(self, site: Site) -> Study {
  claim result.site == site and result.wish == @wish
  claim result.floor == if @floor <= site.floors { @floor } else { site.floors }

  Study { site, floor: min(@floor, site.floors), wish: @wish }
}

// What the page opens with: a tower in Toronto, with a view a little west of south.
pub const example = Study {
  site: Site {
    latitude: 43.7,
    floors: 32,
    floor_height: 3.0,
    windows: [
      Window { name: "Window 1", facing: 195, balcony: Balcony { depth: 1.2, width: 4.0 } },
    ],
    buildings: [
      Building {
        name: "Harbor Tower",
        bearing: 168,
        distance: 62.0,
        width: 30.0,
        depth: 26.0,
        height: 112.0,
        rotation: 15,
      },
      Building {
        name: "The Maltings",
        bearing: 212,
        distance: 55.0,
        width: 44.0,
        depth: 20.0,
        height: 64.0,
        rotation: 15,
      },
      Building {
        name: "Quay House",
        bearing: 128,
        distance: 48.0,
        width: 28.0,
        depth: 24.0,
        height: 42.0,
        rotation: 15,
      },
      Building {
        name: "Beacon Point",
        bearing: 254,
        distance: 84.0,
        width: 26.0,
        depth: 26.0,
        height: 88.0,
        rotation: 15,
      },
    ],
  },
  floor: 12,
  wish: Wish {
    minutes: 240,
    hours: all_day,
    season: :winter,
    dates: DateRange { first: Month.november.first, last: Month.march.last },
  },
}
