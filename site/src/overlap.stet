// A Venn diagram of two or three names. Each is drawn as the end of a log, and each zone has the
// number of species that just those names cover.
import ../../src/checks { Reading }

data Point { x: Int, y: Int }

// `inside` says, for each name, whether the zone is within its log.
data Zone { inside: List<Bool>, at: Point }

data LogEnd { center: Point, label: Point }
data Diagram { height: Int, logs: List<LogEnd>, zones: List<Zone> }

const width = 300
const radius = 58
const growth_rings = [48, 37, 25, 12]

fn Point.new(x: Int, y: Int) -> Point { Point { x, y } }

const for_two = Diagram {
  height: 144,
  logs: [
    LogEnd { center: Point(118, 82), label: Point(98, 14) },
    LogEnd { center: Point(182, 82), label: Point(202, 14) },
  ],
  zones: [
    Zone { inside: [true, false], at: Point(93, 82) },
    Zone { inside: [false, true], at: Point(207, 82) },
    Zone { inside: [true, true], at: Point(150, 82) },
  ],
}

const for_three = Diagram {
  height: 218,
  logs: for_two.logs + [LogEnd { center: Point(150, 137), label: Point(150, 213) }],
  zones: [
    Zone { inside: [true, false, false], at: Point(93, 70) },
    Zone { inside: [false, true, false], at: Point(207, 70) },
    Zone { inside: [false, false, true], at: Point(150, 166) },
    Zone { inside: [true, true, false], at: Point(150, 61) },
    Zone { inside: [true, false, true], at: Point(115, 121) },
    Zone { inside: [false, true, true], at: Point(185, 121) },
    Zone { inside: [true, true, true], at: Point(150, 101) },
  ],
}

pub view Overlap(readings: [Reading]) {
  match readings.size {
    2 => <Venn diagram={for_two} readings={readings}/>
    3 => <Venn diagram={for_three} readings={readings}/>
    else => {}
  }
}

view Venn(diagram: Diagram, readings: [Reading]) {
  <svg
    class="overlap"
    viewBox="0 0 {width} {diagram.height}"
    role="img"
    aria-label="How many species the names share"
  >
    for i, log in diagram.logs key i {
      <g class="log-{i + 1}">
        <circle class="bark" cx={log.center.x} cy={log.center.y} r={radius}/>
        for ring in growth_rings {
          <circle class="ring" cx={log.center.x} cy={log.center.y} r={ring}/>
        }
        <text x={log.label.x} y={log.label.y}>{readings[i].mention.paper.title()}</text>
      </g>
    }
    for i, zone in diagram.zones key i {
      <text class="count" class.shared={not zone.inside.has(false)} x={zone.at.x} y={zone.at.y}>
        {count_in(zone, readings)}
      </text>
    }
  </svg>
}

fn count_in(zone: Zone, readings: [Reading]) -> Int {
  named = readings.flat_map(reading => reading.species)
  in_zone = named.filter(name => readings.map(reading => reading.species.has(name)) == zone.inside)
  Set.of(in_zone).size
}
