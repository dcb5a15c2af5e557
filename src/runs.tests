import test_tabs { css, open_tab }
import server/scenarios { anonymous }
import ../share/details { Design }
import ./account { join_by_form, joined, signed_in }
import ./club { tee }
import ./main { play }
import ./setup

test "a newcomer finds no shirts yet, and a sign-out clears every tab" with scenarios, test_tabs {
  play(() => {
    tab = open_tab("/")
    join_by_form(tab, "ann")
    expect tab.is_visible("No shirts yet")
    open_tab("/account").click("Sign out")
    expect tab.is_visible("Sign in") and not tab.is_visible("No shirts yet")
  })
}

test "members see the newest group order first, and visitors see none" with scenarios, test_tabs {
  play(() => {
    admin = signed_in("admin")
    _ = admin.send(Server.setup.start(tee))
    _ = admin.send(Server.setup.start(Details { ..tee, design: Design { title: "Summer tee" } }))
    expect joined("ann").open_tab("/").texts(css(".run-card h3")) == ["Summer tee", "Club tee"]
    expect anonymous().send(Server.runs.list()) fails e and e.kind is :signed_out
  })
}
