import server/scenarios { anonymous }
import ./account { joined, signed_in }
import ./main { play }
import ./people { invited }

with scenarios

const pole = Plan { kind: :pole, name: "Bazar pole", hours: 3.0, feeder: none }

test "only the foreman adds jobs, which are numbered from 1" {
  play(() => {
    adding = Server.planning.add(pole)
    expect anonymous().send(adding) fails e and e.kind is :signed_out
    for other in [joined("mal"), invited("rafiq", :crew).0, invited("nasrin", :inspector).0] {
      expect other.send(adding) fails e and e.kind is :forbidden
    }

    foreman = signed_in("foreman")
    expect foreman.send(adding) == 1 and foreman.send(adding) == 2
  })
}
