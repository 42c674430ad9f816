// A closed exercise.
import widgets/tabs
import ../../share/answers { Answers }
import ../../src/exercises { ShownExercise }
import ../../src/results { Results }
import ../../src/versions { MyWork }
import ./answer_key { AnswerKey }
import ./class_results { ClassResults }
import ./story_report { StoryReport }

pub table Tab | label: Str {
  story       | "Your story"
  class       | "The class"
  answers     | "Answer key"
}

pub view RevealTabs(exercise: ShownExercise, results: Results, work: MyWork, edit tab: Tab) {
  // The editor has no story of their own.
  live offered = Tab.all.filter(it => it is not :story or not exercise.is_mine)
  live selected = if @offered.has(@tab) { @tab } else { Tab.class }

  <tabs.Tabs
    id="results"
    aria-label="Results"
    items={@offered}
    selected={@selected}
    on.select={@tab = value}
  >
    view label(item) { {item.label} }
  </tabs.Tabs>
  <tabs.Panel id="results" class="stack results">
    match @selected {
      :story => <MyStory headline={exercise.headline} answers={results.answers} work={work}/>
      :class => <ClassResults id={exercise.id} results={results}/>
      :answers => <AnswerKey results={results}/>
    }
  </tabs.Panel>
}

view MyStory(headline: Str, answers: Answers, work: MyWork) {
  if work.handed_in is some(version) {
    if version.order != work.order {
      <p class="alert">"This is the version that you handed in. Your later moves didn't count."</p>
    }
    <StoryReport headline={headline} story={answers.story(version.order)} limits={answers.limits}/>
  } else if work.progress is :arranging {
    <p class="alert warning">
      "You didn't hand in. This is how your last order would have done, and only you can see it."
    </p>
    <StoryReport headline={headline} story={answers.story(work.order)} limits={answers.limits}/>
  } else {
    <p class="empty">"You didn't hand in a version of this story."</p>
  }
}
