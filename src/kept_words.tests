// What a captain types on a sheet stays on their device until it's handed in or they sign out.
// Every test of that goes here, and sheets.tests has what the sheet is then taken as and scores.
import test_server
import test_tabs { BrowserTab, TabStorageArea, open_blank_tab, open_tab }
import server/scenarios { TestClient, anonymous, as_user, becomes_true, checkpoint, wait }
import ../share/detours { Detour }
import ./account { mailed_code, sign_in_by_form, signed_in }
import ./fixtures {
  breakdown_for, entered, hand_in_by_form, leaves, returns, set_times, sheet_of, timing_of,
  total_of, underway, walked,
}
import ./main { play }
import ./people { id_of }
import ./words { Sheet }

with scenarios, test_tabs

// ## While the captain stays signed in

test "a sheet that couldn't be sent still has its words after a reload" {
  play(() => {
    event = underway()
    ann = walked(event, "ann", "Goats", 2h)
    tab = ann.open_tab("/events/{event}/team")
    tab.type("Sty Head", "slate")
    tab.set_network(:offline)
    hand_in_by_form(tab)
    wait(2m)
    tab.set_network(:ok)
    tab.reload()
    expect tab.value("Sty Head") == "slate"

    hand_in_by_form(tab)
    expect total_of(ann, event) == 35
  })
}

type Interruption = reload | second_thoughts | no_signal | other_screen | new_tab | checked_in_again

fn interrupt(edit tab: BrowserTab, ann: TestClient, event: Str, interruption: Interruption) {
  match interruption {
    :reload => tab.reload()
    :second_thoughts => for button in ["Hand in sheet", "Cancel"] { tab.click(button) }
    :no_signal => {
      tab.set_network(:offline)
      hand_in_by_form(tab)
      wait(1m)
      tab.set_network(:ok)
    }
    :other_screen => for link in ["Course", "My team"] { tab.click(link) }
    :new_tab => {
      tab.close()
      tab = ann.open_tab("/events/{event}/team")
    }
    :checked_in_again => {
      set_times(event, "Goats", timing_of(event, "Goats").value.times.left_at, none)
      expect becomes_true(1m, () => not tab.is_visible("Hand in sheet"))
      wait(2s)  // A page drops keys for this long after the field that had them has gone.
      returns(event, "Goats")
      expect becomes_true(1m, () => tab.is_visible("Hand in sheet"))
    }
  }
}

test "whatever interrupts a captain, the sheet that they hand in has all that they typed" {
  set_time_limit(3m)
  (first, second) = (each(Interruption.all), each(Interruption.all))
  play(() => {
    event = underway()
    ann = walked(event, "ann", "Goats", 2h)
    var tab = ann.open_tab("/events/{event}/team")
    tab.type("Ritson's Force", "dipper")
    tab.type("Last checkpoint", "5. Sty Head")
    tab.type("Minutes that it added", "20")
    interrupt(edit tab, ann, event, first)
    tab.type("Sty Head", "slate")
    interrupt(edit tab, ann, event, second)
    hand_in_by_form(tab)
    expect breakdown_for(ann, event)?.sheet
      == Sheet { ..sheet_of("- dipper - - slate"), detour: Detour { number: 5, minutes: 20 } }
  })
}

test "a sheet that's in is never called unsaved, even if its reply was lost" {
  play(() => {
    event = underway()
    tab = walked(event, "ann", "Goats", 2h).open_tab("/events/{event}/team")
    tab.type("Sty Head", "slate")
    tab.click("Hand in sheet")
    tab.set_network(each(:ok, :lost_reply(1), :lost_reply(100)))
    tab.click("Hand it in")
    wait(2m)
    tab.set_network(:ok)
    tab.reload()
    expect tab.is_visible("“slate” is right") and not tab.screen().contains("been saved")
  })
}

// ## When a session ends

type Ending = runs_out | password_changed | disabled

// Ends Ann's session, and leaves her password as it was.
fn end_session(ending: Ending) {
  match ending {
    :runs_out => wait(5m)
    :password_changed => {
      signed_in("ann").send(Server.account.change_password("a-password", "another-password"))
      elsewhere = as_user("ann").with_login(
        anonymous().post_call(Server.account.sign_in("ann@example.com", "another-password"))
      )
      elsewhere.send(Server.account.change_password("another-password", "a-password"))
    }
    :disabled => {
      olga = signed_in("admin")
      for is_disabled in [true, false] {
        olga.send(Server.people.set_disabled(id_of(olga, "ann"), is_disabled))
      }
    }
  }
}

// Ann's tab, once she has typed two words. Her session of 30 days has 4 minutes left.
fn half_filled(event: Str) -> BrowserTab {
  (ann, _) = (entered(event, "ann", "Goats"), entered(event, "bo", "Hares"))
  wait(30 * 24h - 4m)
  for team in ["Goats", "Hares"] {
    leaves(event, team)
    returns(event, team)
  }

  tab = ann.open_tab("/events/{event}/team")
  tab.type("Packhorse Bridge", "bracken")
  tab.type("Ritson's Force", "dipper")
  tab
}

fn boxes(tab: BrowserTab) -> List<Text> {
  [tab.value("Packhorse Bridge"), tab.value("Ritson's Force")]
}

test "a captain's words are still there after each way in which a session can end" {
  set_time_limit(2m)
  play(() => {
    event = underway()
    tab = half_filled(event)
    for ending in Ending.all {
      end_session(ending)
      tab.reload()
      sign_in_by_form(tab, "ann", "a-password")
      expect boxes(tab) == ["bracken", "dipper"]
    }

    hand_in_by_form(tab)
    expect total_of(signed_in("ann"), event) == 30
  })
}

fn has_a_word(text: Str) -> Bool { text.contains("bracken") or text.contains("dipper") }

// Whether the page shows either word, or can read one in the device's storage.
fn knows_a_word(tab: BrowserTab) -> Bool {
  has_a_word(tab.screen()) or TabStorageArea.all.any(area => {
    tab.stored_keys(area).any(key => has_a_word(tab.stored(area, key) else never))
  })
}

type Next = signs_in | reloads | reopens | rival_signs_in | rival_reloads

test "however a session ends and whoever signs in next, the words are kept for their captain alone" {
  set_time_limit(3m)
  (ending, next) = (each(Ending.all), each(Next.all))
  play(() => {
    event = underway()
    var tab = half_filled(event)
    sheet = tab.address()
    end_session(ending)
    expect becomes_true(1m, () => tab.is_visible("Sign in"))
    match next {
      :reloads | :rival_reloads => tab.reload()
      :reopens => {
        tab.close()
        tab = open_tab(sheet, browser: "ann")
      }
      else => {}
    }

    expect not has_a_word(tab.screen())
    if next is :rival_signs_in | :rival_reloads {
      sign_in_by_form(tab, "bo", "a-password")
      expect boxes(tab) == ["", ""] and not knows_a_word(tab)
      tab.click("Sign out")
      tab.visit(sheet)
    }

    sign_in_by_form(tab, "ann", "a-password")
    expect boxes(tab) == ["bracken", "dipper"]
  })
}

// ## Signing out

test "signing out takes an unsent sheet off the device" {
  play(() => {
    event = underway()
    tab = walked(event, "ann", "Goats", 2h).open_tab("/events/{event}/team")
    tab.type("Sty Head", "slate")
    tab.click("Sign out")
    sign_in_by_form(tab, "ann", "a-password")
    tab.visit("/events/{event}/team")
    expect tab.value("Sty Head") == ""
  })
}

type Beforehand =
  | nothing
  | reloaded
  | other_screen
  | other_screen_reloaded
  | other_tab
  | closed_tab
  | not_sent
  | still_sending
  | sending_in_other_tab
  | sending_and_closed
  | unanswered
  | session_ended

test "signing out erases the words, wherever the captain is and whatever came before" {
  set_time_limit(3m)
  beforehand = each(Beforehand.all)
  play(() => {
    event = underway()
    var tab = half_filled(event)
    sheet = tab.address()
    match beforehand {
      :nothing => {}
      :reloaded => tab.reload()
      :other_screen => tab.click("Account")
      :other_screen_reloaded => tab.visit("/")
      :other_tab => tab = open_tab("/", browser: "ann")
      :closed_tab => {
        tab.close()
        tab = open_tab("/", browser: "ann")
      }
      :not_sent | :still_sending | :sending_and_closed | :sending_in_other_tab | :unanswered => {
        other = open_tab("/", browser: "ann")
        tab.set_network(
          if beforehand is :unanswered { :lost_request(test_server.every_time) } else { :offline }
        )
        hand_in_by_form(tab)
        wait(if beforehand is :not_sent { 1m } else { 2s })
        if beforehand is :sending_in_other_tab { tab = other } else { other.close() }
      }
      :session_ended => {
        end_session(:disabled)
        tab.reload()
        sign_in_by_form(tab, "ann", "a-password")
      }
    }

    tab.click("Sign out")
    if beforehand is :sending_and_closed {
      tab.close()
      tab = open_blank_tab(browser: "ann")
    }

    wait(1m)
    tab.set_network(:ok)
    tab.visit("/")
    sign_in_by_form(tab, "ann", "a-password")
    expect not knows_a_word(tab)
    tab.visit(sheet)
    expect boxes(tab) == ["", ""] and not knows_a_word(tab)
  })
}

test "a new password by a mailed link, for the captain or a rival, isn't the captain's sign-out" {
  set_time_limit(2m)
  name = each("ann", "bo")
  play(() => {
    tab = half_filled(underway())
    (sheet, since) = (tab.address(), checkpoint())
    tab.visit("/forgot-password")
    tab.type("Email", "{name}@example.com")
    tab.click("Send a link")
    tab.visit("/reset#{mailed_code(name, since)}")
    tab.type("Password", "another-password")
    tab.click("Set password")
    tab.click("Sign in with it")
    sign_in_by_form(tab, "ann", if name == "ann" { "another-password" } else { "a-password" })
    tab.visit(sheet)
    expect boxes(tab) == ["bracken", "dipper"]
  })
}
