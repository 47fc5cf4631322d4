// Decides, for any minute, whether the sun reaches any of the windows, and if not, what's to blame.
import ./calendar { Day, Minute }
import ./outlook { Light, Outlook }
import ./site { Floor, Site }
import ./sun { Latitude, Ray }

// `outlooks` has one for each window, in the order of the site's list. `neighbors` is how many
// there are.
pub type Apartment {
  pub readonly latitude: Latitude,
  pub readonly floors: Floor,
  pub readonly has_top_overhang: Bool,
  pub readonly neighbors: Size,
  pub readonly outlooks: List<Outlook>,
}
  claim not @outlooks.is_empty()
  claim every it in @outlooks {
    it.floors == @floors and it.has_top_overhang == @has_top_overhang
  }
  claim every it in @outlooks { it.blocks.size == @neighbors }

pub fn Apartment.new(site: Site) -> Apartment {
  claim identical(result.latitude, site.latitude) and result.floors == site.floors
  claim result.has_top_overhang == site.has_top_overhang

  // No window is left out, changed or moved in the list.
  claim result.outlooks.size == site.windows.size
  claim every i, window in site.windows { identical(result.outlooks[i], Outlook(site, window)) }

  Apartment {
    latitude: site.latitude,
    floors: site.floors,
    has_top_overhang: site.has_top_overhang,
    neighbors: site.buildings.size,
    outlooks: site.windows.map(window => Outlook(site, window)),
  }
}

// The apartment as it would be with just this window, which stays in its place.
pub fn Apartment.only(self, index: Int) -> Apartment {
  require 0 <= index < @outlooks.size
  claim result.floors == @floors and identical(result.latitude, @latitude)
  claim every floor: Floor {
    every ray: Ray {
      result.light(floor, ray) == @outlooks[index].light(floor, ray)
    }
  }

  Apartment { ..self, outlooks: [@outlooks[index]] }
}

// It's the same at every window.
pub fn Apartment.has_overhang(self, floor: Floor) -> Bool { @outlooks[0].has_overhang(floor) }

pub fn Apartment.light_at(self, floor: Floor, day: Day, minute: Minute) -> Light {
  @light(floor, sun.track(@latitude, day).ray(minute))
}

pub fn Apartment.light(self, floor: Floor, ray: Ray) -> Light {
  claim (result == :night) == not (ray.up > 0.0)

  // It's sunny just when some window has the sun.
  claim (result == :sunny) == any it in @outlooks { it.light(floor, ray) == :sunny }

  // Otherwise, it goes to a neighbor if any window loses it to one. The first such says which.
  claim (result is :blocked(:building(_)))
    == (result != :sunny and any it in @outlooks { is_neighbor(it.light(floor, ray)) })
  claim if result is :blocked(:building(_)) {
    any i in 0..@outlooks.size {
      @outlooks[i].light(floor, ray) == result
        and every earlier in 0..i { not is_neighbor(@outlooks[earlier].light(floor, ray)) }
    }
  }

  // The overhang comes next, so the wall is only blamed if the sun is behind every window's.
  claim if result == :blocked(:balcony) {
    any it in @outlooks { it.light(floor, ray) == :blocked(:balcony) }
  }

  claim (result == :blocked(:wall))
    == every it in @outlooks { it.light(floor, ray) == :blocked(:wall) }

  if not ray.is_daylight() { return :night }
  var best: Light = :blocked(:wall)
  for outlook in @outlooks {
    light = outlook.light(floor, ray)
    if light == :sunny { return :sunny }
    if light is not :blocked(:wall) and best is not :blocked(:building(_)) { best = light }
  }

  best
}

// Nothing but its windows' light decides an apartment's.
pub proof fn follows_its_windows(one: Apartment, other: Apartment, floor: Floor, ray: Ray) {
  require one.outlooks.size == other.outlooks.size
  require every i, it in one.outlooks {
    it.light(floor, ray) == other.outlooks[i].light(floor, ray)
  }

  claim one.light(floor, ray) == other.light(floor, ray)
}

spec fn is_neighbor(light: Light) -> Bool { light is :blocked(:building(_)) }

// The sun reaches some window on this floor and all above it. It's none if no height would help.
pub fn Apartment.lowest_sunny_floor(self, ray: Ray) -> Int? {
  claim if result is some(lowest) { lowest >= 1 }
  claim if result is not none and @has_top_overhang { not @is_under_balconies(ray) }
  claim every floor: Floor {
    (@light(floor, ray) == :sunny) == (result is some(lowest) and lowest <= floor)
  }

  claim every floor: Floor {
    (@light(floor, ray) is :blocked(:building(_)))
      == (result is some(lowest)
        and floor < lowest
        and not (@has_overhang(floor) and @is_under_balconies(ray)))
  }

  var lowest: Int? = none
  for at, outlook in @outlooks {
    invariant if lowest is some(least) {
      any it in @outlooks[..at] { it.lowest_sunny_floor(ray) == least }
    }

    invariant every it in @outlooks[..at] {
      if it.lowest_sunny_floor(ray) is some(other) { lowest is some(least) and least <= other }
    }

    own = outlook.lowest_sunny_floor(ray) else continue
    lowest = min(own, lowest else own)
  }

  lowest
}

// Whether each window that faces the sun has its overhang in the way, on a floor that has them.
pub fn Apartment.is_under_balconies(self, ray: Ray) -> Bool {
  @outlooks.all(it => not it.faces(ray) or it.is_under_balcony(ray))
}
