// A closed exercise.
import ../../share/answers { Answers }
import ../../share/order { as_dealt }
import ../../src/versions { MyWork }
import ./story_report { StoryReport }

pub view MyStory(headline: Str, answers: Answers, work: MyWork) {
  if work.handed_in is some(version) {
    if version.order != work.order {
      <p class="alert">"This is the version that you handed in. Your later moves didn't count."</p>
    }
    <StoryReport headline={headline} story={answers.story(version.order)} limits={answers.limits}/>
  } else if work.order != as_dealt(work.order.size) {
    <p class="alert warning">
      "You didn't hand in. This is how your last order would have done, and only you can see it."
    </p>
    <StoryReport headline={headline} story={answers.story(work.order)} limits={answers.limits}/>
  } else {
    <p class="empty">"You didn't hand in a version of this story."</p>
  }
}
