// A date has its year exactly when that isn't Chennai's current one.
import test_tabs { css }
import server/scenarios
import ./account { joined }
import ./buildings { Details, kaveri }
import ./logbook { read_tank }
import ./main { play }
import ./people { invited }
import ./proposals { propose_day }

test "a window in October of next year doesn't read as this year's" with scenarios, test_tabs {
  play(() => {
    (mani, (devi, _)) = (joined("mani"), invited("devi", :dispatcher))
    id = mani.send(Server.buildings.add(Details { ..kaveri, tank: 200_000 }))
    read_tank(mani, id, day: 0, litres: 200_000)
    read_tank(mani, id, day: 1, litres: 199_980)
    expect propose_day(devi, id, 2) fails e
      and e.message == "A full load won't fit until Fri 20 Oct 2028."
    for address in ["/", "/buildings/{id}"] {
      expect mani.open_tab(address).texts(css(".figure"))[2..]
        == ["Fri 20 Oct 2028", "Thu 16 Jul 2054"]
    }

    office = devi.open_tab("/")
    expect office.texts(css(".empty-on")) == ["Thu 16 Jul 2054"]
    expect office.attribute(css(".fortnight"), "aria-label")
      == "Window from Fri 20 Oct 2028 to Thu 16 Jul 2054"
  })
}
