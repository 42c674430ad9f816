// Whose version is whose.
import tasks
import test_tabs { css }
import server/scenarios { kill, start }
import ./desk
import ./main { play }
import ./people
import ./results
import ./versions
import ./helpers/accounts { editor, rename }
import ./helpers/classrooms { enrolled, joined_as }
import ./helpers/lessons { hand_in_as, opened }
import ./helpers/screens { class_tab }
import ./helpers/shuffling { shuffled_steps }
import ./helpers/stories { buried_lead, roads_last, strong_lead }

with scenarios

test "a trainee who takes a classmate's name after the close doesn't rename their version"
    with test_tabs {
  set_time_limit(2m)
  play(() => {
    (eve, ann, bo) = (editor("eve"), joined_as("ann", "Ann"), joined_as("bo", "Bo"))
    (id, still_open) = (opened(eve), opened(eve))
    hand_in_as(ann, id, strong_lead)
    hand_in_as(bo, id, buried_lead)
    hand_in_as(bo, still_open, roads_last)
    rename(bo, "Bob")
    eve.send(Server.desk.close(id))
    rename(bo, "Ann")
    if each(false, true) {
      kill()
      start([])
    }

    for reader in [copy eve, ann, copy bo] {
      tab = class_tab(reader, id)
      expect tab.texts(css(".row-link")) == ["Ann", "Bob"]
      tab.click("Ann")
      expect tab.texts(css("h1")) == ["Ann's version"] and tab.texts(css("a[rel]")) == ["Bob"]
      tab.click("Bob")
      expect tab.texts(css("h1")) == ["Bob's version"] and tab.texts(css("a[rel]")) == ["Ann"]
      expect not tab.received_text().contains("@example.com")
    }

    expect bo.open_tab("/account").value("Your name, as the class sees it") == "Ann"
    expect eve.open_tab("/exercises/{still_open}").texts(css(".stage-handed_in .name")) == ["Ann"]
  })
}

type Trainee = ann | bo
type Story = first | second

type Step =
  | rename(Trainee)
  | invite_again(Trainee)
  | hand_in(Trainee, Story)
  | close(Story)
  | restart

fn every_step() -> List<Step> {
  var steps: List<Step> = [:close(:first), :close(:second), :restart]
  for who in Trainee.all {
    steps += [:rename(who), :invite_again(who), :hand_in(who, :first), :hand_in(who, :second)]
  }

  steps
}

test "whatever happens, each version has the name that its author had at the close" {
  set_time_limit(5m)
  steps = shuffled_steps(every_step(), 2, each(0..20))
  play(() => {
    (eve, trainees) = (editor("eve"), Trainee.all.map(it => enrolled(it.name)))
    ids = Story.all.map(_ => opened(eve))

    // For each exercise that has been closed, the names of those who had handed in.
    var at_close = Map<Text, List<Text>>()
    for i, step in steps {
      match step {
        :rename(who) => rename(trainees[Int(who)], "Name {i}")
        :invite_again(who) => {
          _ = eve.post_call(Server.people.invite("Name {i}", "{who.name}@example.com", :trainee))
        }
        :hand_in(who, story) => {
          _ = trainees[Int(who)].post_call(Server.versions.hand_in(ids[Int(story)], [
            0, 1, 2, 3, 4,
          ]))
        }
        :close(story) => {
          id = ids[Int(story)]
          done = eve.send(Server.desk.roll(id)).filter(it => it.stage is :handed_in)
          eve.send(Server.desk.close(id))
          _ = at_close.get_or_insert(id, done.sorted_by(it => it.id).map(it => it.name))
        }
        :restart => {
          kill()
          start([])
        }
      }

      for id, names in at_close {
        expect eve.send(Server.results.get(id))?.versions.map(it => it.name) == names
      }
    }
  })
}

test "when renames race the close, the names that the reveal starts with are there to stay" {
  play(() => {
    (eve, trainees) = (editor("eve"), [enrolled("ann"), enrolled("bo")])
    id = opened(eve)
    for trainee in trainees { hand_in_as(trainee, id, strong_lead) }
    simulate(only: [], () => {
      seen = tasks.map_index(trainees.size + 1, i => {
        match trainees.get(i) {
          some(trainee) => rename(trainee, "Cy")
          none => eve.send(Server.desk.close(id))
        }

        eve.send(Server.results.get(id))?.versions.map(it => it.name)
      })

      for trainee in trainees { rename(trainee, "Di") }
      names = eve.send(Server.results.get(id))?.versions.map(it => it.name) else []
      expect names is ["ann" | "Cy", "bo" | "Cy"] and seen.all(it => it is none or it == names)
    })
  })
}
