import server/scenarios { kill, start }
import ./helpers { signed_in }
import ./main { play }
import ./offers

test "each admin whom the settings add has a name of their own" with scenarios {
  play(() => {
    for name in ["second", "third"] {
      kill()
      start(["ADMIN_EMAIL={name}@example.com"])
    }

    expect signed_in("third").send(Server.offers.reliefs()).map(relief => relief.name)
      == ["Admin", "Admin 2", "Admin 3"]
  })
}
