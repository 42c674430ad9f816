// Whose version is whose.
import calls { Edit }
import test_tabs { BrowserTab, css }
import server/scenarios { TestClient, kill, start }
import ./account { UserName, joined }
import ./desk
import ./drafts { editor }
import ./main { play }
import ./opening { opened }
import ./versions { hand_in_as }

with scenarios

pub fn rename(person: TestClient, name: UserName) {
  _ = person.send(Server.account.rename(Edit.of(person.send(Server.account.my_name()), name)))
}

// Someone whose address is `login`@example.com.
pub fn joined_as(login: Str, name: UserName) -> TestClient {
  person = joined(login)
  rename(person, name)
  person
}

// These score 33, 28 and 27, so the class's table has them in this order.
const best = "Two Roads Police Built Ducks"
const middling = "Ducks Roads Police Two Built"
const worst = "Two Police Ducks Built Roads"

fn class_tab(reader: TestClient, id: Str) -> BrowserTab {
  reader.open_tab("/exercises/{id}?tab=class")
}

test "a trainee who takes a classmate's name after the close doesn't rename their version"
    with test_tabs {
  play(() => {
    (eve, ann, bo) = (editor("eve"), joined_as("ann", "Ann"), joined_as("bo", "Bo"))
    (id, still_open) = (opened(eve), opened(eve))
    hand_in_as(ann, id, best)
    hand_in_as(bo, id, middling)
    hand_in_as(bo, still_open, worst)
    rename(bo, "Bob")
    eve.send(Server.desk.close(id))
    rename(bo, "Ann")
    if each(false, true) {
      kill()
      start([])
    }

    for reader in [copy eve, ann, copy bo] {
      tab = class_tab(reader, id)
      expect tab.texts(css(".row-link")) == ["Ann", "Bob"]
      tab.click("Ann")
      expect tab.texts(css("h1")) == ["Ann's version"] and tab.texts(css("a[rel]")) == ["Bob"]
      tab.click("Bob")
      expect tab.texts(css("h1")) == ["Bob's version"] and tab.texts(css("a[rel]")) == ["Ann"]
      expect not tab.received_text().contains("@example.com")
    }

    expect bo.open_tab("/account").value("Your name, as the class sees it") == "Ann"
    expect eve.open_tab("/exercises/{still_open}").texts(css(".stage-handed_in .name")) == ["Ann"]
  })
}
