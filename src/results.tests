import test_tabs { BrowserTab, becomes_true, css }
import server/scenarios { TestClient }
import ../share/exercise_draft { DraftParagraph, ExerciseDraft }
import ../share/passage { letter }
import ./desk
import ./exercises
import ./main { play }
import ./sample { ferry_story }
import ./versions
import ./helpers/accounts { editor, signed_in }
import ./helpers/classrooms { enroll, enrolled }
import ./helpers/lessons { hand_in_as, opened, order_of, order_of_openings }
import ./helpers/stories {
  buried_lead, mill_fire, roads_last, strong_lead, two_essentials, with_limits,
}

with scenarios

test "at the close, a trainee's screen turns into their story at three lengths" with test_tabs {
  play(() => {
    (eve, ann) = (editor("eve"), enrolled("ann"))
    id = opened(eve)
    hand_in_as(ann, id, buried_lead)
    tab = ann.open_tab("/exercises/{id}")
    eve.send(Server.desk.close(id))
    expect becomes_true(15s, () => tab.count(css(".cuts")) == 1)

    expect tab.texts(css(".cut-short .printed p")) == ["Ducks fled.", "Roads are shut."]
    expect tab.texts(css(".cut-medium .printed p")).last() == "Police suspect arson at the mill."
    expect tab.texts(css(".cut-long .printed p")).last() == "Two workers died overnight."
    expect tab.texts(css(".points")) == [5, 9, 14].map(points => "{points} of 16 points")
    expect tab.texts(css(".losses .badge")) == ["Essential", "Essential", "Background"]
    expect tab.texts(css(".score .figure")) == ["28"]
      and tab.is_visible("5 below the benchmark of 33.")

    expect tab.texts(css("blockquote")) == ["Two workers died overnight."]
    expect tab.is_visible(
      "As paragraph 4 it needed 15 words of room, so it missed the short and medium cuts."
    )
    expect tab.is_visible("Editor's note: Lives come first.")
    expect not tab.has_text(css(".loss"), "No shame")

    // The bars follow Ann's order, and the line is the benchmark's.
    bars = tab.attribute(css(".plot"), "aria-label") else ""
    expect bars.split_text("; ").list().map(bar => Text(bar.cut_text(", ").1 else ""))[1..]
      == ["major, 3 words", "major, 6 words", "essential, 4 words", "background, 8 words"]
    expect tab.attribute(css("polyline"), "points")
      == "0,0 4,0 4,1 7,1 7,1 13,1 13,3 21,3 21,4 23,4"
  })
}

test "a version can beat the benchmark, and is told when its loss was no mistake" with test_tabs {
  play(() => {
    (eve, ann) = (editor("eve"), enrolled("ann"))
    id = opened(eve, ExerciseDraft { ..mill_fire, long_limit: 15 })
    hand_in_as(ann, id, "Two Roads Ducks Police Built")
    eve.send(Server.desk.close(id))
    tab = ann.open_tab("/exercises/{id}")
    expect tab.texts(css(".score .figure")) == ["33"]
      and tab.is_visible("2 above the benchmark of 31.")
    expect tab.texts(css("blockquote")) == ["Police suspect arson at the mill."]
    expect tab.has_text(css(".loss"), "missed the short and medium cuts.")
    expect tab.has_text(css(".loss"), "No shame")
  })
}

// Returns the reveal of a trainee who handed in the paragraphs that begin in these ways.
fn reveal_of(draft: ExerciseDraft, openings: [Str]) -> BrowserTab {
  (eve, ann) = (editor("eve"), enrolled("ann"))
  id = opened(eve, draft)
  ann.send(Server.versions.hand_in(id, order_of_openings(ann, id, openings)))
  eve.send(Server.desk.close(id))
  ann.open_tab("/exercises/{id}")
}

fn shows_loss(tab: BrowserTab, opening: Str, score: Int) -> Bool {
  tab.texts(css("blockquote")) is [named]
    and named.starts_with(opening)
    and tab.texts(css(".score .figure")) == ["{score}"]
}

// Whatever is said below the fact that was lost, apart from the editor's note.
fn remarks(tab: BrowserTab) -> List<Text> { tab.texts(css(".loss > p:not(.note)")) }

const no_shame = "No shame in that. Even with the most important first, a fact this big is cut."

test "of two essential facts, the reveal names the one that missed more cuts" with test_tabs {
  play(() => {
    var noted = copy two_essentials
    (noted.paragraphs[0].note, noted.paragraphs[1].note) = ("Lives come first.", "It's a warning.")
    tab = reveal_of(noted, ["Roads", "Two", "Ducks", "Residents"])
    expect shows_loss(tab, "Residents", 20) and remarks(tab) == []
    expect tab.is_visible("As paragraph 4 it needed 16 words of room, so it missed all three cuts.")
    expect tab.texts(css(".loss .note")) == ["Editor's note: It's a warning."]

    // Each cut by itself, and the slider, still name the highest of equals.
    expect tab.texts(css(".losses .worst")).map(text => Text(text.cut(' ').0))
      == ["Two", "Residents", "Residents"]
    tab.type("Try any length", "6")
    expect tab.texts(css("figcaption .prose")) == ["Two workers died overnight."]

    residents = copy tab.texts(css(".loss .tag"))[0]
    tab.click("The class")
    expect column_of(tab, 3) == ["{residents} Essential"]
  })
}

test "a trainee who buried the news isn't excused" with test_tabs {
  play(() => {
    tab = reveal_of(two_essentials, ["Ducks", "Roads", "Two", "Residents"])
    expect shows_loss(tab, "Residents", 14) and remarks(tab) == []
  })
}

test "of two essential facts that missed every cut, the reveal names the higher" with test_tabs {
  play(() => {
    tight = with_limits(two_essentials, (4, 5, 8))
    tab = reveal_of(tight, ["Ducks", "Roads", "Two", "Residents"])
    expect shows_loss(tab, "Two", 5) and remarks(tab) == []
  })
}

test "a trainee who led with the news is excused, even below the benchmark" with test_tabs {
  play(() => {
    tab = reveal_of(two_essentials, ["Two", "Residents", "Ducks", "Roads"])
    expect shows_loss(tab, "Residents", 25) and remarks(tab) == [no_shame]
    expect tab.is_visible("As paragraph 2 it needed 8 words of room, so it missed the short cut.")
    expect tab.is_visible("3 below the benchmark of 28.")
  })
}

test "a version that falls behind in just the medium cut isn't excused" with test_tabs {
  play(() => {
    tab = reveal_of(two_essentials, ["Two", "Roads", "Residents", "Ducks"])
    expect shows_loss(tab, "Residents", 26) and remarks(tab) == []
  })
}

test "a version that falls behind in just the long cut isn't excused" with test_tabs {
  play(() => {
    tight = with_limits(two_essentials, (4, 5, 8))
    tab = reveal_of(tight, ["Two", "Roads", "Residents", "Ducks"])
    expect shows_loss(tab, "Residents", 18) and remarks(tab) == []
  })
}

test "a story that lost nothing gets no excuse" with test_tabs {
  play(() => {
    roomy = with_limits(two_essentials, (16, 17, 18))
    tab = reveal_of(roomy, ["Two", "Residents", "Roads", "Ducks"])
    expect remarks(tab) == ["Nothing was lost. The whole story fit at every length."]
  })
}

const ferry_leads: List<Str> = ["Fourteen", "All crossings"]
const ferry_rest: List<Str> = ["Mayor", "A crate", "The route", "The ferry", "Federal", "“There"]

test "in the sample story, major facts that were left to the end aren't excused" with test_tabs {
  play(() => {
    tab = reveal_of(ferry_story(), ferry_leads + ferry_rest + ["The coast", "Crew"])
    expect shows_loss(tab, "The coast guard", 46) and remarks(tab) == []
    expect tab.has_text(css(".loss"), "missed all three cuts.")
  })
}

test "in the sample story, major facts that follow the essential ones are excused" with test_tabs {
  play(() => {
    tab = reveal_of(ferry_story(), ferry_leads + ["Crew", "The coast"] + ferry_rest)
    expect shows_loss(tab, "Crew members", 53) and remarks(tab) == [no_shame]
  })
}

test "the editor and classmates see an excuse only on a version that earned it" with test_tabs {
  play(() => {
    (eve, ann, bo, cy) = (editor("eve"), enrolled("ann"), enrolled("bo"), enrolled("cy"))
    id = opened(eve, two_essentials)
    hand_in_as(ann, id, "Ducks Roads Two Residents")
    hand_in_as(bo, id, "Two Residents Ducks Roads")
    eve.send(Server.desk.close(id))
    versions = eve.send(Server.results.get(id))?.versions else []
    expect versions.size == 2
    for reader in [eve, cy] {
      for version in versions {
        tab = reader.open_tab("/exercises/{id}/versions/{version.trainee_id}")
        if version.name == "ann" {
          expect shows_loss(tab, "Residents", 14) and remarks(tab) == []
        } else {
          expect shows_loss(tab, "Residents", 25) and remarks(tab) == [no_shame]
        }
      }
    }
  })
}

test "a private reveal has an excuse only if the last order earned it" with test_tabs {
  play(() => {
    (eve, ann, bo) = (editor("eve"), enrolled("ann"), enrolled("bo"))
    id = opened(eve, two_essentials)
    ann.send(Server.versions.arrange(id, order_of(ann, id, "Ducks Roads Two Residents")))
    bo.send(Server.versions.arrange(id, order_of(bo, id, "Two Residents Ducks Roads")))
    eve.send(Server.desk.close(id))

    (anns, bos) = (ann.open_tab("/exercises/{id}"), bo.open_tab("/exercises/{id}"))
    expect anns.has_text(css(".alert"), "You didn't hand in.")
    expect shows_loss(anns, "Residents", 14) and remarks(anns) == []
    expect shows_loss(bos, "Residents", 25) and remarks(bos) == [no_shame]
  })
}

test "the reveal uses what was handed in, and tells those who didn't hand in" with test_tabs {
  play(() => {
    (eve, ann, bo, cy) = (editor("eve"), enrolled("ann"), enrolled("bo"), enrolled("cy"))
    id = opened(eve)
    hand_in_as(ann, id, buried_lead)
    ann.send(Server.versions.arrange(id, order_of(ann, id, strong_lead)))
    bo.send(Server.versions.arrange(id, order_of(bo, id, "Built Ducks Roads Police Two")))
    eve.send(Server.desk.close(id))

    (anns, bos) = (ann.open_tab("/exercises/{id}"), bo.open_tab("/exercises/{id}"))
    expect anns.texts(css(".score .figure")) == ["28"]
      and anns.has_text(css(".alert"), "later moves didn't count")
    expect bos.texts(css(".score .figure")) == ["14"]
      and bos.has_text(css(".alert"), "You didn't hand in.")
    expect bos.has_text(css(".loss"), "needed 23 words of room, so it missed all three cuts.")
    expect cy.open_tab("/exercises/{id}").is_visible("You didn't hand in a version of this story.")
    expect cy.send(Server.results.get(id))?.versions.map(it => it.name) == ["ann"]
  })
}

test "a trainee who moved a paragraph and moved it back gets a private reveal" with test_tabs {
  play(() => {
    (eve, ann) = (editor("eve"), enrolled("ann"))
    id = opened(eve)
    ann.send(Server.versions.arrange(id, [1, 0, 2, 3, 4]))
    ann.send(Server.versions.arrange(id, [0, 1, 2, 3, 4]))
    eve.send(Server.desk.close(id))
    expect ann.open_tab("/exercises/{id}").is_visible("The most serious fact lost")
  })
}

test "every order that can be left gets its own private reveal" with test_tabs {
  play(() => {
    eve = editor("eve")
    three = two_essentials.paragraphs.filter(it => not it.text.starts_with("Residents"))
    id = opened(eve, ExerciseDraft { ..two_essentials, paragraphs: three })
    orders_and_scores = [
      ("Two Roads Ducks", 5 + 8 + 9),
      ("Two Ducks Roads", 5 + 6 + 9),
      ("Roads Two Ducks", 3 + 8 + 9),
      ("Roads Ducks Two", 3 + 4 + 9),
      ("Ducks Two Roads", 1 + 6 + 9),
      ("Ducks Roads Two", 1 + 4 + 9),
    ]

    trainees = List.filled_by(orders_and_scores.size, i => enrolled("trainee{i}"))
    for i, trainee in trainees {
      trainee.send(Server.versions.arrange(id, order_of(trainee, id, orders_and_scores[i].0)))
    }

    eve.send(Server.desk.close(id))
    for i, trainee in trainees {
      tab = trainee.open_tab("/exercises/{id}")
      expect tab.texts(css(".score .figure")) == ["{orders_and_scores[i].1}"]
    }
  })
}

test "there are no results for anyone until the close" {
  play(() => {
    (eve, ann) = (editor("eve"), enrolled("ann"))
    (id, other) = (opened(eve), opened(eve))
    hand_in_as(ann, id, buried_lead)
    eve.send(Server.desk.close(other))
    expect ann.send(Server.results.get(other)) is some(results) and results.versions.is_empty()
    for reader in [eve, ann, enroll(editor("ed")), enroll(signed_in("admin"))] {
      expect reader.send(Server.results.get(id)) is none
    }
  })
}

// Returns a closed exercise to which Ann, Bo and Cy handed in, with its editor and Ann.
fn finished_class() -> (Text, TestClient, TestClient) {
  (eve, ann) = (editor("eve"), enrolled("ann"))
  id = opened(eve)
  hand_in_as(ann, id, buried_lead)
  hand_in_as(enrolled("bo"), id, strong_lead)
  hand_in_as(enrolled("cy"), id, roads_last)
  eve.send(Server.desk.close(id))
  (id, eve, ann)
}

fn column_of(tab: BrowserTab, number: Int) -> List<Text> {
  tab.texts(css("tbody tr > :nth-child({number})"))
}

// What the table's tags say for the paragraphs that begin with these words, such as "B A C".
fn tags_for(reader: TestClient, id: Str, first_words: Str) -> Text {
  order_of(reader, id, first_words).map(place => letter(place)).join(" ")
}

test "the class's table has each version's points, the best first" with test_tabs {
  play(() => {
    (id, eve, _) = finished_class()
    tab = eve.open_tab("/exercises/{id}")
    expect not tab.is_visible("Your story")
    expect tab.texts(css(".stats dd")) == ["3", "29.3", "33", "1"]
    expect column_of(tab, 1) == ["bo", "ann", "cy"]
    expect column_of(tab, 2)[1] == tags_for(eve, id, buried_lead)
    (police, two, roads) =
      (tags_for(eve, id, "Police"), tags_for(eve, id, "Two"), tags_for(eve, id, "Roads"))
    expect column_of(tab, 3) == ["{police} Major", "{two} Essential", "{roads} Major"]
    expect [4, 5, 6, 7].map(number => column_of(tab, number).join(" "))
      == ["9 5 5", "9 9 10", "15 14 12", "33 28 27"]
  })
}

test "a trainee reads through their classmates' versions" with test_tabs {
  play(() => {
    (id, _, ann) = finished_class()
    tab = ann.open_tab("/exercises/{id}")
    tab.click("The class")
    tab.click("bo")
    expect tab.is_visible("bo's version") and tab.is_visible("Level with the benchmark.")
    tab.click("cy")
    expect tab.is_visible("cy's version") and tab.texts(css(".score .figure")) == ["27"]
    expect tab.texts(css("blockquote")) == ["Roads are shut."]
    expect tab.is_visible("As paragraph 5 it needed 23 words of room, so it missed all three cuts.")
    tab.click("← Mill fire")
    expect tab.is_visible("Average score")
    tab.visit("/exercises/{id}/versions/nobody")
    expect tab.is_visible("That person didn't hand in a version.")
  })
}

test "a version's address shows nothing while the exercise is open" with test_tabs {
  play(() => {
    eve = editor("eve")
    id = opened(eve)
    hand_in_as(enrolled("ann"), id, buried_lead)
    ann_id = copy eve.send(Server.desk.roll(id))[0].id
    tab = enrolled("bo").open_tab("/exercises/{id}/versions/{ann_id}")
    expect tab.is_visible("Versions stay hidden until the exercise is closed.")
  })
}

test "an exercise can be closed with nothing handed in" with test_tabs {
  play(() => {
    eve = editor("eve")
    tab = eve.open_tab("/exercises/{opened(eve)}")
    tab.click("Close and reveal")
    tab.click("Close it")
    expect tab.is_visible("Nobody handed in before this exercise was closed.")
  })
}

test "the answer key has each rating, and how many versions got it into print" with test_tabs {
  play(() => {
    (id, _, ann) = finished_class()
    tab = ann.open_tab("/exercises/{id}")
    tab.click("Answer key")
    expect tab.has_text(css(".key-limits"), "The limits were 7, 12 and 21 words.")
    expect tab.texts(css(".noted p")).map(text => Text(text.cut(' ').0))
      == ["Two", "Roads", "Police", "Built", "Ducks"]
    expect tab.texts(css(".noted small")) == ["Lives come first."]
    expect column_of(tab, 2) == ["Essential", "Major", "Major", "Background", "Filler"]
    expect column_of(tab, 3) == ["4", "3", "6", "8", "2"]
    expect column_of(tab, 4) == out_of_three([2, 0, 0, 0, 1])
    expect column_of(tab, 5) == out_of_three([2, 2, 0, 0, 1])
    expect column_of(tab, 6) == out_of_three([2, 2, 2, 0, 2])
    expect column_of(tab, 7) == out_of_three([3, 2, 3, 2, 2])
  })
}

fn out_of_three(counts: [Int]) -> List<Text> { counts.map(count => "{count} of 3") }

test "the list has a trainee's score, but only for an exercise that's closed" with test_tabs {
  play(() => {
    (_, eve, ann) = finished_class()
    hand_in_as(ann, opened(eve, ExerciseDraft { ..mill_fire, headline: "Still open" }), buried_lead)
    tab = ann.open_tab("/")
    expect tab.texts(css(".open h3")) == ["Still open"]
      and tab.texts(css(".closed h3")) == ["Mill fire"]
    expect tab.has_text(css(".closed"), "From eve, 3 handed in")
    expect tab.texts(css(".closed .badge")) == ["You scored 28 · benchmark 33"]
    expect ann.send(Server.exercises.list())[0].my_mark is none
  })
}

test "the list scores what was handed in, and not a later move or an order that never was" {
  play(() => {
    (eve, ann, bo) = (editor("eve"), enrolled("ann"), enrolled("bo"))
    id = opened(eve)
    hand_in_as(ann, id, buried_lead)
    best = order_of(ann, id, strong_lead)
    for trainee in [copy ann, copy bo] { trainee.send(Server.versions.arrange(id, best)) }
    eve.send(Server.desk.close(id))
    expect ann.send(Server.exercises.list())[0].my_mark?.score == 28
    expect bo.send(Server.exercises.list())[0].my_mark is none
  })
}

test "the largest exercise gets through to its reveal, and fits on a phone" with test_tabs {
  play(() => {
    (eve, ann) = (editor("eve"), enrolled("ann"))
    paragraphs = List.filled_by(26, id => DraftParagraph {
      id,
      text: "long ".repeat(200),
      importance: :useful,
      note: "n".repeat(500),
    })

    id = opened(eve, ExerciseDraft {
      headline: "W".repeat(120),
      briefing: "b".repeat(500),
      paragraphs,
      short_limit: 200,
      medium_limit: 2_599,
      long_limit: 5_200,
    })

    ann.send(Server.versions.hand_in(id, List.filled_by(26, i => 25 - i)))
    tab = ann.open_tab("/exercises/{id}")
    tab.resize(390, 800)
    expect not tab.overflows_horizontally(css("html"))

    eve.send(Server.desk.close(id))
    tab.reload()
    expect tab.texts(css(".points")) == [3, 36, 78].map(points => "{points} of 78 points")
    expect tab.texts(css(".cut-short .printed .tag")) == ["Z"]
    expect remarks(tab) == [no_shame]
    for name in ["Your story", "The class", "Answer key"] {
      tab.click(name)
      expect not tab.overflows_horizontally(css("html"))
    }
  })
}
