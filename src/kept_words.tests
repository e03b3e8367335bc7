// What a captain types on a sheet stays on their device until it's handed in or they sign out.
import test_tabs { BrowserTab }
import server/scenarios { anonymous, as_user, wait }
import ./account { sign_in_by_form, signed_in }
import ./fixtures { entered, leaves, returns, total_of, underway }
import ./main { play }
import ./people { id_of }

with scenarios, test_tabs

type Ending = runs_out | password_changed | disabled

// Ends Ann's session, and leaves her password as it was.
fn end_session(ending: Ending) {
  match ending {
    :runs_out => wait(5m)
    :password_changed => {
      signed_in("ann").send(Server.account.change_password("a-password", "another-password"))
      elsewhere = as_user("ann").with_login(
        anonymous().post_call(Server.account.sign_in("ann@example.com", "another-password"))
      )
      elsewhere.send(Server.account.change_password("another-password", "a-password"))
    }
    :disabled => {
      olga = signed_in("admin")
      for is_disabled in [true, false] {
        olga.send(Server.people.set_disabled(id_of(olga, "ann"), is_disabled))
      }
    }
  }
}

// Ann's tab, once she has typed two words. Her session of 30 days has 4 minutes left.
fn half_filled(event: Str) -> BrowserTab {
  (ann, _) = (entered(event, "ann", "Goats"), entered(event, "bo", "Hares"))
  wait(30 * 24h - 4m)
  for team in ["Goats", "Hares"] {
    leaves(event, team)
    returns(event, team)
  }

  tab = ann.open_tab("/events/{event}/team")
  tab.type("Packhorse Bridge", "bracken")
  tab.type("Ritson's Force", "dipper")
  tab
}

fn boxes(tab: BrowserTab) -> List<Text> {
  [tab.value("Packhorse Bridge"), tab.value("Ritson's Force")]
}

test "a captain's words are still there after each way in which a session can end" {
  set_time_limit(2m)
  play(() => {
    event = underway()
    tab = half_filled(event)
    for ending in Ending.all {
      end_session(ending)
      tab.reload()
      sign_in_by_form(tab, "ann", "a-password")
      expect boxes(tab) == ["bracken", "dipper"]
    }

    for button in ["Hand in sheet", "Hand it in"] { tab.click(button) }
    expect total_of(signed_in("ann"), event) == 30
  })
}
