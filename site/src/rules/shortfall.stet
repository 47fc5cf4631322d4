// Why a floor doesn't get more sun in the wish's hours of one day.
import ./apartment { Apartment }
import ./calendar { Day, Minute }
import ./outlook { Light, Obstacle }
import ./site { Floor }

pub data Loss { obstacle: Obstacle, minutes: Int }

// `daylight` is the minutes that the sun is up in those hours.
pub data Shortfall { daylight: Int, losses: List<Loss> }

pub fn Shortfall.new(apartment: Apartment, floor: Floor, day: Day, times: [Minute]) -> Shortfall {
  spec seen = lights_in(apartment, floor, day, times)
  claim result.daylight == seen.count(light => light != :night)

  // Just the obstacles that take some sun are listed, each once and with its own minutes.
  claim every obstacle: Obstacle {
    result.losses.count(it => it.obstacle == obstacle)
      == if seen.has(:blocked(obstacle)) { 1 } else { 0 }
  }

  claim every it in result.losses {
    it.minutes == seen.count(light => light == :blocked(it.obstacle))
  }

  // The one that takes the most comes first.
  claim every i in 1..result.losses.size {
    result.losses[i - 1].minutes >= result.losses[i].minutes
  }

  lights = lights_in(apartment, floor, day, times)
  all = obstacles(apartment)
  var losses = List<Loss>()
  for at, obstacle in all {
    invariant every other: Obstacle {
      losses.count(it => it.obstacle == other)
        == if lights.has(:blocked(other)) { all[..at].count(it => it == other) } else { 0 }
    }

    minutes = lights.count(light => light == :blocked(obstacle))
    if minutes > 0 { losses.push(Loss { obstacle, minutes }) }
  }

  losses.sort_by(it => -it.minutes)
  Shortfall { daylight: lights.count(light => light != :night), losses }
}

fn obstacles(apartment: Apartment) -> List<Obstacle> {
  claim every obstacle: Obstacle {
    result.count(it => it == obstacle)
      == if obstacle is :building(i) and not (0 <= i < apartment.neighbors) { 0 } else { 1 }
  }

  var all: List<Obstacle> = [:wall, :balcony]
  for index in 0..apartment.neighbors { all.push(:building(index)) }
  all
}

fn lights_in(apartment: Apartment, floor: Floor, day: Day, times: [Minute]) -> List<Light> {
  claim result.size == times.size
  claim every i, light in result { light == apartment.light_at(floor, day, times[i]) }

  times.map(minute => apartment.light_at(floor, day, minute))
}
