import test_tabs { css }
import server/scenarios
import ./account { signed_in }
import ./main { play }
import ./people { invited }

const tern = Airline { name: "Tern Air", limit: 2 }

test "a supervisor adds airlines and changes a limit" with scenarios, test_tabs {
  play(() => {
    tab = invited("sue", :supervisor).0.open_tab("/airlines")
    expect tab.is_visible("No airlines yet. Travelers can ask for corrections once there's one.")
    for name in ["Tern Air", "Auk Airways"] {
      tab.click("Add an airline")
      tab.type("Airline's name", name)
      tab.click("Save")
    }

    tab.click("Edit Tern Air")
    tab.type("Most edits in a spelling fix", "10")
    tab.click("Save")
    expect tab.is_visible("Choose a limit from 0 to 9.")
    tab.type("Most edits in a spelling fix", "1")
    tab.click("Save")
    expect tab.texts(css("tbody strong")) == ["Auk Airways", "Tern Air"]
    expect tab.texts(css("tbody .limit")) == ["3 edits", "1 edit"]
  })
}

test "an agent reads the limits, but can't set them" with scenarios, test_tabs {
  play(() => {
    id = signed_in("admin").send(Server.airlines.add(tern))
    (agent, _) = invited("al", :agent)
    tab = agent.open_tab("/airlines")
    expect tab.is_visible("Tern Air") and not tab.is_visible("Add an airline")
    expect agent.send(Server.airlines.add(tern)) fails e and e.kind is :forbidden
    raising = Server.airlines.update(id, Edit.of(tern, Airline { ..tern, limit: 9 }))
    expect agent.send(raising) fails e and e.kind is :forbidden
  })
}

test "an airline is listed once, and a stale edit doesn't undo a newer one" with scenarios {
  play(() => {
    admin = signed_in("admin")
    id = admin.send(Server.airlines.add(tern))
    expect admin.send(Server.airlines.add(Airline { name: " TERN AIR", limit: 9 })) fails e
      and e.message == "That airline is already listed."

    _ = admin.send(Server.airlines.update(id, Edit.of(tern, Airline { ..tern, limit: 1 })))
    stale = Server.airlines.update(id, Edit.of(tern, Airline { ..tern, limit: 5 }))
    expect admin.send(stale) fails e and e.code == "changed_elsewhere"
  })
}
