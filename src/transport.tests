import json
import ./fixtures { still_pool, zone_of }
import ./scenario { Mixing }
import ./scenario_file

type ZoneIndex = Int where 0 <= it < 4
data DrawnLink { from: ZoneIndex, to: ZoneIndex, m3_per_hour: u8 } where from != to

fn with_links(links: [DrawnLink]) -> Scenario {
  Scenario {
    ..still_pool(),
    zones: List.filled_by(4, index => zone_of("{index}", 100.0, 30.0)),
    mixing: links.map(link => Mixing {
      between: ("{link.from}", "{link.to}"),
      m3_per_hour: F64(link.m3_per_hour),
    }),
  }
}

test "zones swap just what their link says, or the link that would add to it is refused" (
  links: [DrawnLink],
) {
  var is_linked = [[false; 4]; 4]
  for index, link in links {
    if is_linked[link.from][link.to] {
      expect scenario_file.parse(json.encode(with_links(links))) fails scenario_file.Invalid {
        path: "mixing[{index}]",
        ..,
      }

      return
    }

    is_linked[link.from][link.to] = true
    is_linked[link.to][link.from] = true
  }

  rates = swap_rates(scenario_file.parse(json.encode(with_links(links))), is_circulating: false)
  for link in links {
    expect rates[link.from][link.to] == F64(link.m3_per_hour)
    expect rates[link.to][link.from] == F64(link.m3_per_hour)
  }
}
