import calls { Edit, Seen }
import server/access_test { Customer }
import server/scenarios { anonymous }
import server/two_worlds
import ../share/exercise_draft { ExerciseDraft }
import ./classes
import ./desk
import ./drafts
import ./exercises
import ./main { play }
import ./opening
import ./people
import ./versions
import ./helpers/accounts { editor, id_of, invited, joined, signed_in }
import ./helpers/classrooms { class_of, enroll, enrolled, join_class, joined_as }
import ./helpers/lessons { opened, opened_in, write }
import ./helpers/stories { mill_fire, with_limits }

// This fails if a user can see or change what's another's, or use what's only for editors. It
// finds each export by itself. The few that are meant for everyone are listed here.
test "each route keeps users apart" with scenarios {
  set_time_limit(5m)
  access_test.run(play, set_up_users, [
    :shared("/_calls/account/join"),
    :shared("/_calls/reset/*"),
    :shared_input("/_calls/classes/join", "code"),  // It works for whoever has it.

    // The test has leavers join further classes, and being removed from one leaves them in those.
    :outlives_removal("/_calls/classes/list"),
  ])
}

// The test above lets a `:shared` route send anything. This one plays a scene twice, changing only
// a secret, and fails if any route then sends an outsider something different.
test "only an editor can tell what someone's email address is" with scenarios {
  set_time_limit(5m)
  two_worlds.run(play, worlds => {
    (admin, (bo, _)) = (signed_in("admin"), invited("bo"))
    _ = worlds.secretly_either(
      owner: admin,
      outsiders: [bo, anonymous()],
      () => admin.post_call(Server.people.invite("Ann", "ann@example.com", :trainee)),
      () => admin.post_call(Server.people.invite("Ann", "amy@example.com", :trainee)),
    )

    join_class(bo, admin, class_of(admin))
  })
}

// Eve was the exercise's editor, and is now a trainee. Joining and signing in are left out,
// since the outsiders would try them with the namesake's own address, code and password.
test "nothing gives a trainee the address of a namesake's version" with scenarios {
  set_time_limit(5m)
  two_worlds.run(
    play,
    worlds => {
      ((eve, eve_id), bo, admin) =
        (invited("eve", :editor), enrolled("bo"), enroll(signed_in("admin")))
      id = opened(eve)
      admin.send(Server.people.set_role(eve_id, :trainee))
      bo.send(Server.versions.hand_in(id, [0, 1, 2, 3, 4]))
      _ = worlds.secretly_either(
        owner: admin,
        outsiders: [bo, eve, anonymous()],
        () => joined_as("ann", "Bo").post_call(Server.versions.hand_in(id, [4, 3, 2, 1, 0])),
        () => joined_as("amy", "Bo").post_call(Server.versions.hand_in(id, [4, 3, 2, 1, 0])),
      )

      eve.send(Server.desk.close(id))
    },
    except: ["POST /_calls/account/join", "POST /_calls/account/sign_in"],
  )
}

// Cy is in Eve's other class. The secret is a whole class, down to a version that's been revealed.
// Joining is left out, since the outsiders would be handed its code to try.
test "nothing tells an outsider that a class or its exercises exist" with scenarios {
  set_time_limit(5m)
  two_worlds.run(
    play,
    worlds => {
      (eve, ed, ann, cy) = (editor("eve"), editor("ed"), joined("ann"), enrolled("cy"))
      cy.send(Server.versions.hand_in(opened(eve), [0, 1, 2, 3, 4]))
      cy.send(Server.versions.arrange(opened(eve), [0, 1, 2, 3, 4]))
      _ = opened(ed)
      _ = worlds.secretly(owner: ann, outsiders: [cy, ed, signed_in("admin"), anonymous()], () => {
        hidden = eve.send(Server.classes.create("Hidden"))
        join_class(ann, eve, hidden)
        (id, closed) = (opened_in(eve, hidden), opened_in(eve, hidden))
        for it in [id, copy closed] { ann.send(Server.versions.hand_in(it, [4, 3, 2, 1, 0])) }
        eve.send(Server.desk.close(closed))
        ann.post_call(Server.exercises.get(closed))
      })
    },
    except: ["POST /_calls/classes/join"],
  )
}

// Ann is a member, and Ed has a class of his own. Joining is left out, since the outsiders would be
// handed the code to try, and it's meant to work for whoever has it.
test "only its editor can tell that a class's code was replaced" with scenarios {
  set_time_limit(5m)
  two_worlds.run(
    play,
    worlds => {
      (eve, ed, ann) = (editor("eve"), editor("ed"), joined("ann"))
      (monday, _) =
        (eve.send(Server.classes.create("Monday")), ed.send(Server.classes.create("Friday")))
      join_class(ann, eve, monday)
      eve.send(Server.classes.replace_code(monday))
      _ = worlds.secretly(
        owner: eve,
        outsiders: [ann, ed, signed_in("admin"), anonymous()],
        () => eve.post_call(Server.classes.replace_code(monday)),
      )
    },
    except: ["POST /_calls/classes/join"],
  )
}

test "nothing gives away an open exercise's importances, notes or limits" with scenarios {
  set_time_limit(5m)
  two_worlds.run(play, worlds => {
    (eve, ann) = (editor("eve"), enrolled("ann"))
    (ed, admin) = (enroll(editor("ed")), enroll(signed_in("admin")))
    draft_id = write(eve, mill_fire)
    _ = worlds.secretly_either(
      owner: eve,
      outsiders: [ann, ed, admin, anonymous()],
      () => eve.post_call(Server.drafts.save(draft_id, Edit.of(mill_fire, mill_fire))),
      () => eve.post_call(
        Server.drafts.save(draft_id, Edit.of(mill_fire, with_other_answers(mill_fire)))
      ),
    )

    id = eve.send(
      Server.opening.open(draft_id, class_of(eve), Seen.of(eve.send(Server.drafts.get(draft_id))))
    )
    ann.send(Server.versions.arrange(id, [0, 1, 2, 3, 4]))
    ann.send(Server.versions.hand_in(id, [4, 3, 2, 1, 0]))

    // A draft that's made from the exercise has its answers too.
    _ = eve.send(Server.opening.use_again(id))
    for colleague in [ed, admin] { _ = colleague.post_call(Server.opening.use_again(id)) }
  })
}

fn with_other_answers(take draft: ExerciseDraft) -> ExerciseDraft {
  for edit paragraph in draft.paragraphs {
    (paragraph.importance, paragraph.note) = (:useful, "Hmm.")
  }

  with_limits(draft, (1, 2, 3))
}

// Both worlds draw the same random numbers, so a shuffle alone wouldn't pass this.
test "nothing gives away the typed order, even after the close" with scenarios {
  set_time_limit(5m)
  backwards = ExerciseDraft { ..mill_fire, paragraphs: mill_fire.paragraphs.reversed() }
  two_worlds.run(play, worlds => {
    (eve, ann) = (editor("eve"), enrolled("ann"))
    draft_id = write(eve, mill_fire)
    _ = worlds.secretly_either(
      owner: eve,
      outsiders: [ann, enroll(signed_in("admin"))],
      () => eve.post_call(Server.drafts.save(draft_id, Edit.of(mill_fire, mill_fire))),
      () => eve.post_call(Server.drafts.save(draft_id, Edit.of(mill_fire, backwards))),
    )

    id = eve.send(
      Server.opening.open(draft_id, class_of(eve), Seen.of(eve.send(Server.drafts.get(draft_id))))
    )
    ann.send(Server.versions.hand_in(id, [4, 3, 2, 1, 0]))
    eve.send(Server.desk.close(id))
  })
}

// The editor is an outsider here too, though they may of course close the exercise and look.
test "nothing gives away a classmate's version before the close" with scenarios {
  set_time_limit(5m)
  two_worlds.run(
    play,
    worlds => {
      (eve, ann, bo) = (editor("eve"), enrolled("ann"), enrolled("bo"))
      id = opened(eve)
      _ = worlds.secretly_either(
        owner: ann,
        outsiders: [bo, eve, enroll(signed_in("admin")), anonymous()],
        () => ann.post_call(Server.versions.hand_in(id, [0, 1, 2, 3, 4])),
        () => ann.post_call(Server.versions.hand_in(id, [4, 3, 2, 1, 0])),
      )

      bo.send(Server.versions.arrange(id, [4, 3, 2, 1, 0]))
      bo.send(Server.versions.hand_in(id, [0, 1, 2, 3, 4]))
    },
    except: ["POST /_calls/desk/close"],
  )
}

test "until the close, only the editor can tell who has handed in" with scenarios {
  set_time_limit(5m)
  two_worlds.run(play, worlds => {
    (eve, ann, bo, cy) = (editor("eve"), enrolled("ann"), enrolled("bo"), enrolled("cy"))
    id = opened(eve)
    _ = worlds.secretly_either(
      owner: eve,
      outsiders: [cy, enroll(signed_in("admin"))],
      () => ann.post_call(Server.versions.hand_in(id, [0, 1, 2, 3, 4])),
      () => bo.post_call(Server.versions.hand_in(id, [0, 1, 2, 3, 4])),
    )

    cy.send(Server.versions.arrange(id, [4, 3, 2, 1, 0]))
  })
}

test "an order that wasn't handed in stays private even after the close" with scenarios {
  set_time_limit(5m)
  two_worlds.run(play, worlds => {
    (eve, ann) = (editor("eve"), enrolled("ann"))
    id = opened(eve)
    _ = worlds.secretly_either(
      owner: ann,
      outsiders: [enrolled("bo"), eve],
      () => ann.post_call(Server.versions.arrange(id, [0, 1, 2, 3, 4])),
      () => ann.post_call(Server.versions.arrange(id, [4, 3, 2, 1, 0])),
    )

    eve.send(Server.desk.close(id))
  })
}

// What an editor may use comes after `except`, so that a route that's added later is refused too.
const only_for_admins = """
  /_calls/people/* except /_calls/people/list /_calls/people/invite /_calls/people/withdraw
  /_calls/people/set_disabled
  """

// This is called for each of two users, on one server. If the test can't make an export work, it
// prints a line to add here, and a release waits for that.
fn set_up_users(name: Str) -> Customer {
  (user, signed_out, admin) = (joined(name), joined("old-{name}"), signed_in("admin"))
  expect signed_out.post("/_calls/sign_out", "").status() == 204
  ((clerk, _), (leaver, leaver_id)) =
    (invited("clerk-{name}", :editor), invited("left-{name}", :editor))
  class_id = clerk.send(Server.classes.create("Class of {name}"))
  join_class(user, clerk, class_id)
  stamp = clerk.send(Server.classes.code_stamp(class_id))
  _ = clerk.send(Server.classes.code(class_id, stamp: stamp))
  (removed, removed_id) = invited("removed-{name}")
  join_class(removed, clerk, class_id)
  id = opened(clerk)
  user.send(Server.versions.arrange(id, [4, 3, 2, 1, 0]))
  user.send(Server.versions.hand_in(id, [3, 4, 2, 1, 0]))
  _ = (clerk.send(Server.desk.roll(id)), clerk.send(Server.desk.answers(id)))
  clerk.send(Server.desk.close(opened(clerk)))
  _ = clerk.send(Server.opening.take_back(opened(clerk)))
  _ = clerk.send(Server.opening.use_again(id))
  admin.send(Server.people.invite("gone-{name}", "gone-{name}@example.com", :trainee))
  admin.send(Server.people.withdraw(id_of(admin, "gone-{name}")))
  Customer {
    people: [user],
    staff: [copy admin, copy clerk],  // The test lets these see a trainee's data.
    staff_only: [
      "/_calls/people/*",
      "/_calls/drafts/*",
      "/_calls/opening/*",
      "/_calls/desk/*",
      "/_calls/marks/*",
      "/_calls/classes/* except /_calls/classes/list /_calls/classes/join",
    ],
    refused: [(signed_out, "/_calls/account/my_name"), (clerk, only_for_admins)],
    leavers: [
      (leaver, admin.new_call(Server.people.set_disabled(leaver_id, true))),
      (removed, clerk.new_call(Server.classes.remove(class_id, removed_id))),
    ],
  }
}
